.wide { width: min(38rem, 100% - 1.5rem); max-width: none }
fieldset { display: grid; gap: 0.5rem; justify-items: start; min-width: 0 }
legend { font-size: 1rem; font-weight: 600 }
input:not([type="checkbox"]) { width: 100% }

.rows { display: grid; gap: 0.4rem; width: 100%; outline: none }
.step, .band { display: grid; gap: 0.25rem 0.6rem; align-items: start }
.step { grid-template-columns: repeat(2, minmax(0, 1fr)) auto }
.band { grid-template-columns: repeat(3, minmax(0, 1fr)) auto; padding: 0.75rem; border-radius: var(--radius); background: var(--paper) }
.waiver { grid-column: 1 / -1; margin-top: 0.25rem; font-weight: 400 }

/* Only the first step shows its labels, which head the columns. */
.step + .step label > span { display: none }
.step:first-child .icon, .band .icon { margin-top: 1.6rem }

.charges { display: grid; grid-template-columns: repeat(auto-fit, minmax(10.5rem, 1fr)); gap: 0.6rem; align-items: start }

/* The form is taller than most windows, so its buttons and any refusal stay in sight. */
.wide { padding-bottom: 0; scroll-padding-bottom: 6rem }
footer { position: sticky; bottom: 0; margin-bottom: 0; padding-block: 0.75rem; background: var(--popover) }
footer .alert { flex-basis: 100% }
