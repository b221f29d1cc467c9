@import "stet/look";

@palette { color: #0b6e8a; gray: warm }

:root {
  --radius: 10px;
  --font-heading: "Iowan Old Style", "Palatino Linotype", Charter, Georgia, "Liberation Serif", serif;
  --paper: light-dark(#f7f2e8, #161514);
  --cool: light-dark(#0b7fa0, #5cc4e4);
  --cool-soft: light-dark(#dff1f7, #14343f);
  --plain: light-dark(#8b7b62, #b3a48b);
  --plain-soft: light-dark(#f1ebdf, #322e28);
}

html { scroll-padding-top: 4rem }
html:has(#unsaved) { scroll-padding-bottom: 12rem }
body { background: var(--paper) }

main {
  display: grid;
  grid-template-columns: 23rem minmax(0, 1fr);
  gap: 1.25rem;
  align-items: start;
  max-width: 80rem;
  margin-inline: auto;
  padding: 1.5rem 1.5rem 3rem;
}

main > header, main > .alert, #why-fair { grid-column: 1 / -1 }
main > header { display: flex; flex-wrap: wrap; gap: 1rem 2rem; align-items: center; margin: 0 }
main > header hgroup { flex: 1 1 34rem }
main > header p { max-width: 36rem; font-size: 1rem }
h1 { font-size: clamp(1.9rem, 4vw, 2.6rem); line-height: 1.1; letter-spacing: -0.015em }
h2 { font-size: 1.3rem; line-height: 1.2 }

.inputs, .results { display: grid; grid-template-columns: minmax(0, 1fr); gap: 1.25rem }
section.card { display: grid; grid-template-columns: minmax(0, 1fr); gap: 1rem; padding: 1.25rem }
section.card > :not(dialog), .card p, form .note { margin-block: 0 }
.note { color: var(--muted-foreground); font-size: 0.875rem }

/* A message goes under its row of fields, and doesn't take a field's place. */
.field-error { order: 1; grid-column: 1 / -1 }
.card input:user-invalid { border-color: var(--destructive) }

/* Cooling is blue wherever it appears, and everything else is the color of sand. */
:root { --tone: var(--plain); --tone-soft: var(--plain-soft) }
.cooling { --tone: var(--cool); --tone-soft: var(--cool-soft) }

/* A bill is green, amber or red by how much of the subsidy is left. */
[data-tone="most"] { --zone: light-dark(#1c7f4c, #5fcf92) }
[data-tone="some_left"] { --zone: light-dark(#a86400, #f0b04a) }
[data-tone="lost"] { --zone: light-dark(#c2362b, #ff8573) }
[data-tone="never_offered"] { --zone: var(--cool) }

.tile {
  display: inline-grid;
  flex: none;
  place-items: center;
  width: 2.25rem;
  height: 2.25rem;
  border-radius: 0.6rem;
  color: var(--tone);
  background: var(--tone-soft);
}

.tile svg { width: 55%; height: 55% }

@media (max-width: 62rem) {
  main { grid-template-columns: minmax(0, 1fr); gap: 1rem; padding: 1rem 0.75rem 2rem }
  section.card { padding: 1rem }

  /* In one column, the bill comes first, and the things that are set once come late. */
  .inputs, .results { display: contents }
  main > header, #toolbar, main > .alert { order: -2 }
  #summary { order: -1 }
  #meter, #months { order: 1 }
  #why-changed { order: 2 }
  #tariff, #backup, #why-fair { order: 3 }
}

@media screen {
  .print-only { display: none }
}

/* On paper the page is a handout for the resident, with the figures and none of the controls. */
@media print {
  body { background: none; print-color-adjust: exact }
  main { grid-template-columns: minmax(0, 1fr); gap: 0.75rem; padding: 0 }
  main > header { gap: 0.5rem }
  section.card { gap: 0.5rem; align-content: start; padding: 0.75rem; break-inside: avoid }
  .results { display: contents }
  #why-changed { order: 2 }
  .inputs { display: grid; grid-template-columns: 1fr 1fr; order: 1; gap: 0.75rem; break-inside: avoid }

  #toolbar, #meter, #why-fair, .screen-only, input, label, .segmented, .card > button, button.small {
    display: none !important;
  }
}
