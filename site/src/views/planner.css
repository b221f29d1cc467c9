header { display: flex; flex-wrap: wrap; gap: 0.5rem 1rem; align-items: center; justify-content: space-between }
.timer { display: flex; gap: 0.5rem; align-items: center; white-space: nowrap }
.timer select { width: auto }
.subject { color: var(--muted-foreground) }
.segmented { flex-wrap: wrap; justify-self: start; max-width: 100% }

ul {
  display: grid;
  grid-template-columns: repeat(auto-fit, minmax(13rem, 1fr));
  gap: 0.75rem;
  margin: 0;
  padding: 0;
  list-style: none;
}

.choice {
  display: flex;
  flex-direction: column;
  gap: 0.25rem;
  min-height: 14.5rem;
  margin: 0;
  padding: 0.85rem 1rem;
  border: 1px solid color-mix(in srgb, var(--zone) 30%, transparent);
  border-radius: var(--radius);
  background: color-mix(in srgb, var(--zone) 6%, transparent);
}

h3 { display: flex; flex-wrap: wrap; gap: 0 0.5rem; align-items: baseline; justify-content: space-between; color: var(--zone); font: 600 0.95rem var(--font-sans) }
h3 small { color: var(--muted-foreground); font-weight: 400 }
.hours { color: var(--muted-foreground) }
.hours strong { color: var(--foreground); font-size: 1.75rem; letter-spacing: -0.02em }
.hours .muted { color: inherit; font-size: 1.35rem; line-height: 1.9 }
.choice .month { margin-top: -0.4rem; color: var(--muted-foreground) }
.outcome { box-sizing: content-box; min-height: 2lh; padding-bottom: 0.35rem }
.outcome .change { display: block }
.choice button { align-self: start; margin-bottom: 0.35rem }
.long-month { padding-top: 0.5rem; border-top: 1px solid color-mix(in srgb, var(--zone) 30%, transparent) }
.long-month span { white-space: nowrap }

.dial { --thumb: 0.5rem; display: grid }
.dial > p { display: flex; flex-wrap: wrap; gap: 0 1rem; justify-content: space-between }
.now { color: var(--cool) }
.bars { display: flex; align-items: end; height: 5.5rem; margin-inline: calc(var(--thumb) - 0.5%) }
.bars i { flex: 1; min-height: 3px; margin-inline: 0.1%; border-radius: 2px 2px 0 0; background: var(--zone) }
.bars .beyond { opacity: 0.28 }
.scale { display: flex; justify-content: space-between; margin-inline: var(--thumb); color: var(--muted-foreground); font-size: 0.8125rem }
.scale span { display: flex; justify-content: center; width: 0; white-space: nowrap }

/* Where the choices wrap, their number changes as the slider moves, so they go under it. */
@media (max-width: 75rem) {
  ul { order: 1 }
  .choice { min-height: 0 }
}

@media print {
  ul { grid-template-columns: repeat(auto-fit, minmax(11rem, 1fr)) }
}
