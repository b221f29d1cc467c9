/* The hours have the most to say, so each column is as wide as its words need. */
.answer {
  display: grid;
  flex: 1 1 37rem;
  grid-auto-flow: column;
  margin: 0;
  padding-block: 0.85rem;
  border-radius: calc(var(--radius) + 4px);
  color: #fff;
  background: linear-gradient(120deg, #0a4d63, #0b7391);
}

.answer div { padding-inline: clamp(0.6rem, 2.5vw, 1.1rem) }
.answer div + div { border-left: 1px solid #ffffff33 }
dt { color: #d5eef6; font-size: 0.8125rem; font-weight: 400 }
dd { margin: 0; font-size: clamp(1.05rem, 5vw, 1.5rem); font-weight: 700; font-variant-numeric: tabular-nums; letter-spacing: -0.02em; overflow-wrap: anywhere }
small, .notes { color: inherit; font-size: 0.8125rem; font-weight: 400; letter-spacing: 0 }

/* The notes change as a slider moves, and mustn't push the page about. */
.notes { min-width: 13.5rem; min-height: 2lh }
.notes p { margin: 0; font-size: inherit }
.notes :global(button) { color: inherit; font: inherit; text-decoration: underline }

@media (max-width: 40rem) {
  .answer { grid-auto-flow: row; grid-template-columns: auto auto }
  .answer div:has(.notes) { grid-column: 1 / -1 }
  .answer div + div:has(.notes) { margin-top: 0.6rem; padding-top: 0.6rem; border-top: 1px solid #ffffff33; border-left: 0 }
}
