#toolbar {
  position: sticky;
  top: 0;
  z-index: 5;
  display: flex;
  grid-column: 1 / -1;
  gap: 0.5rem;
  align-items: center;
  margin: -0.6rem -0.25rem;
  padding: 0.6rem 0.25rem;
  background: var(--paper);
}

select { flex: 0 1 23rem; width: auto; min-width: 0; background-color: var(--card); font-weight: 600; text-overflow: ellipsis }
#toolbar > :global(button) { flex: none }

.glance { display: grid; flex: none; margin-inline-start: auto; line-height: 1.15; text-align: end; font-variant-numeric: tabular-nums }
.glance b { color: var(--zone); font-size: 1.1rem }
