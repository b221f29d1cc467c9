header { display: flex; flex-wrap: wrap; gap: 1rem 2rem; align-items: start }
header > div { flex: 999 1 20rem }

.total { margin-block: 0.25rem; color: var(--muted-foreground); font-size: 1.15rem }

.total strong {
  color: var(--foreground);
  font-size: 2.75rem;
  font-variant-numeric: tabular-nums;
  line-height: 1.15;
  letter-spacing: -0.03em;
}

/* The sentence changes as a slider moves, and mustn't push the chart up and down. */
.standing { min-height: 2lh }

@media (max-width: 40rem) {
  .standing { min-height: 4lh }
}
