.turns { gap: 0.25rem }
.turn { display: grid; flex: 1; grid-template-columns: 14rem minmax(0, 1fr) 6rem; gap: 0.25rem 0.75rem; align-items: center; min-width: 0 }
.who { min-width: 0; overflow-wrap: anywhere }
.who b { font-weight: 600 }
.who small { white-space: nowrap }
.lane { position: relative; height: 1rem; border-radius: 0.25rem; background: var(--paper) }
.lane i { position: absolute; inset-block: 0; border-radius: 0.25rem; background: var(--tone) }
.added { font-variant-numeric: tabular-nums; text-align: end }

@media (prefers-reduced-motion: no-preference) {
  .lane i { transition: left 250ms, width 250ms }
}

@media (max-width: 40rem) {
  .turn { grid-template-columns: minmax(0, 1fr) auto }
  .lane { grid-area: 2 / 1 / auto / -1; height: 0.5rem }
}
