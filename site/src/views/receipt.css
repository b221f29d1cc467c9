.receipt {
  display: grid;
  flex: 1 1 14rem;
  gap: 0.3rem;
  margin: 0;
  padding: 0.75rem 1rem;
  border-radius: var(--radius);
  background: var(--paper);
}

.receipt div { display: flex; gap: 1rem; justify-content: space-between }
dt { color: var(--muted-foreground); font-weight: 400 }
dd { margin: 0; font-variant-numeric: tabular-nums }
