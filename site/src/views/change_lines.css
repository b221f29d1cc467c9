ul { margin: 0; padding: 0; list-style: none }

li {
  display: grid;
  grid-template-columns: auto minmax(0, 1fr) minmax(0, 1fr) minmax(6.5rem, auto);
  gap: 0.25rem 0.75rem;
  align-items: center;
  margin: 0;
  padding-block: 0.4rem;
}

.fixed { margin-top: 0.4rem; padding-top: 0.8rem; border-top: 1px solid var(--border) }
.tile { width: 1.75rem; height: 1.75rem; border-radius: 0.45rem }
.what { display: grid; line-height: 1.3; overflow-wrap: anywhere }
.what b { font-weight: 600 }
.what small { color: var(--muted-foreground) }
.sum, .altogether b { font-weight: 600; font-variant-numeric: tabular-nums; text-align: end }

.lane { position: relative; height: 0.75rem }
.lane::after { content: ""; position: absolute; inset-block: -0.2rem; left: var(--zero); border-left: 1px solid var(--muted-foreground) }
.lane i { position: absolute; inset-block: 0; border-radius: 2px; background: var(--destructive) }
.lane .fall { background: var(--success) }

.altogether { display: flex; gap: 1rem; align-items: baseline; justify-content: space-between; padding: 0.6rem 0.75rem; border-radius: var(--radius); background: var(--paper) }
.altogether b { font-size: 1.25rem }

/* On a phone, each bar goes under its words. */
@media screen and (max-width: 40rem) {
  li { grid-template-columns: minmax(0, 1fr) auto }
  .tile { display: none }
  .lane { grid-column: 1 / -1; order: 1; height: 0.5rem }
}
