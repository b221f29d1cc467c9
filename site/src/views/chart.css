figure { margin: 0; font-size: 0.8125rem }

.plot {
  position: relative;
  height: 17rem;
  margin: 0.5rem 0.75rem 1.75rem 3.5rem;
  cursor: crosshair;
  touch-action: pan-y;
  user-select: none;
}

svg { position: absolute; inset: 0; width: 100%; height: 100%; overflow: visible }
polyline { fill: none; stroke: var(--zone); stroke-linecap: round; stroke-linejoin: round; vector-effect: non-scaling-stroke }
polyline.bill { stroke-width: 3.5 }
polyline.jump { stroke-width: 2; stroke-dasharray: 1 5 }
polyline.full { stroke: var(--muted-foreground); stroke-width: 1.25; stroke-dasharray: 5 5 }
.subsidy { fill: var(--zone); opacity: 0.13 }

.zone {
  position: absolute;
  inset-block: 0;
  display: grid;
  align-content: start;
  overflow: hidden;
  color: var(--zone);
  line-height: 1.3;
  background: color-mix(in srgb, var(--zone) 6%, transparent);
  container-type: inline-size;
}

.zone + .zone { border-left: 1px solid color-mix(in srgb, var(--zone) 40%, transparent) }
.zone > * { padding-inline: 0.5rem }
.zone b { padding-top: 0.4rem }

/* The curve ends high, so the last zone's words go in the empty corner under it. */
.zone[data-tone="lost"] { align-content: end; padding-bottom: 0.4rem; text-align: end }

@container (max-width: 4.5rem) {
  .zone > * { display: none }
}

.level { position: absolute; inset-inline: 0; border-top: 1px solid color-mix(in srgb, var(--foreground) 8%, transparent) }
.level span { position: absolute; right: calc(100% + 0.5rem); translate: 0 -50% }
.tick { position: absolute; top: calc(100% + 0.4rem); translate: -50% }
.level span, .tick, figcaption { color: var(--muted-foreground); font-variant-numeric: tabular-nums }

.marker {
  position: absolute;
  width: 1rem;
  height: 1rem;
  border: 3px solid var(--card);
  border-radius: 50%;
  background: var(--zone);
  box-shadow: 0 0 0 2px var(--zone);
  translate: -50% 50%;
  pointer-events: none;
}

.probe { width: 0.75rem; height: 0.75rem; border-width: 2px; box-shadow: none }

.label {
  position: absolute;
  right: 100%;
  bottom: calc(100% + 0.4rem);
  display: grid;
  padding: 0.3rem 0.6rem;
  border-radius: 0.5rem;
  color: var(--background);
  background: var(--foreground);
  line-height: 1.25;
  white-space: nowrap;
}

.label small { color: inherit; font-size: 0.75rem; opacity: 0.8 }
.label b { font-size: 0.95rem }
.near-start .label { right: auto; left: 100% }

figcaption { display: flex; flex-wrap: wrap; gap: 0 1rem }
.end { margin-inline-start: auto }
.key::before { content: ""; display: inline-block; width: 1.25rem; margin-inline-end: 0.4rem; vertical-align: middle }
.key.bill::before { border-top: 3px solid var(--foreground) }
.key.full::before { border-top: 1.5px dashed }

/* A kept month's mark is hollow and is named below, so that it can be close to the home or on it. */
.month-mark, .month-key::before { border: 2px solid var(--foreground); rotate: 45deg }
.month-mark.second, .month-key.second::before { rotate: none }
.month-mark { position: absolute; width: 1.1rem; height: 1.1rem; box-shadow: 0 0 0 1px var(--card); translate: -50% 50%; pointer-events: none }
.month-key { flex-basis: 100%; color: var(--foreground); overflow-wrap: anywhere }
.month-key::before { content: ""; display: inline-block; box-sizing: border-box; width: 0.7rem; height: 0.7rem; margin-inline: 0.275rem 0.675rem }

@media print {
  .plot { height: 16rem }
}
