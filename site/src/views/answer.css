.answer {
  display: grid;
  flex: 1 1 33rem;
  grid-auto-columns: minmax(0, 1fr);
  grid-auto-flow: column;
  grid-template-rows: auto auto auto;
  gap: 0.15rem 0;
  margin: 0;
  padding-block: 1rem;
  border-radius: calc(var(--radius) + 4px);
  color: #fff;
  background: linear-gradient(120deg, #0a4d63, #0b7391);
}

.answer div { display: grid; grid-row: span 3; grid-template-rows: subgrid; padding-inline: clamp(0.6rem, 2.5vw, 1.1rem) }
.answer div + div { border-left: 1px solid #ffffff33 }
dt { color: #d5eef6; font-size: 0.8125rem; font-weight: 400 }
dd { margin: 0; font-size: clamp(1.05rem, 4.2vw, 1.5rem); font-weight: 700; font-variant-numeric: tabular-nums; letter-spacing: -0.02em; overflow-wrap: anywhere }
small { color: inherit; font-size: 0.8125rem; font-weight: 400; letter-spacing: 0 }
.notes { font-size: 0.8125rem; font-weight: 400; letter-spacing: 0 }
.notes :global(button) { color: inherit; font: inherit; text-decoration: underline }
.notes p { margin: 0; font-size: inherit }
