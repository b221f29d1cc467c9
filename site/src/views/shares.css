.share { color: light-dark(#5146b8, #b0a8ff) }
.saving { color: var(--success) }

.ribbon { display: flex; gap: 2px; height: 2.75rem; overflow: hidden; border-radius: var(--radius) }
.ribbon > div { display: grid; flex-basis: 0; place-items: center; min-width: 0; color: var(--card); background: var(--tone); container-type: inline-size }
.ribbon span { display: flex; gap: 0.35rem; align-items: center }
.ribbon > .fixed { color: var(--foreground); background: var(--plain-soft); font-size: 0.8125rem }

@container (max-width: 3.75rem) { .ribbon b { display: none } }
@container (max-width: 2.25rem) { .ribbon .fixed span { display: none } }
@container (max-width: 1.25rem) { .ribbon span { display: none } }

.name { display: flex; gap: 0.6rem; align-items: center; font-weight: 600; white-space: normal; overflow-wrap: anywhere }
.name .tile { width: 1.75rem; height: 1.75rem; border-radius: 0.45rem }
.amount { display: inline-flex; gap: 0.5rem; align-items: center }
.track { width: clamp(3rem, 8vw, 7rem); height: 0.5rem; overflow: hidden; border-radius: 1rem; background: var(--secondary) }
.track i { display: block; height: 100%; background: currentColor }
.figure { min-width: 5.25rem; color: var(--foreground); text-align: end }

.reckoning { display: grid; grid-template-columns: repeat(3, 1fr); margin: 0; padding: 0.75rem 0; border-radius: var(--radius); background: var(--paper); text-align: center }
.reckoning div { position: relative }
.reckoning dt { color: var(--muted-foreground); font-size: clamp(0.72rem, 3vw, 0.8125rem); font-weight: 400 }
.reckoning dd { margin: 0; font-size: clamp(0.95rem, 3.5vw, 1.25rem); font-weight: 600; font-variant-numeric: tabular-nums }
.reckoning div + div::before { content: "+"; position: absolute; top: 50%; left: 0; color: var(--muted-foreground); font-size: 1.4rem; translate: -50% -50% }
.reckoning div:last-child::before { content: "=" }

/* The bars go wherever they would push a figure out of the card. */
@media screen and ((width < 46rem) or (62rem < width < 72rem)) {
  .track { display: none }
}

@media (max-width: 40rem) {
  .name .tile { display: none }
  .figure { min-width: 0 }
  .name { overflow-wrap: break-word }
  #shares :global(:is(td, th)) { min-width: 0; padding-inline: 0.2rem; font-size: 0.8125rem }
}
