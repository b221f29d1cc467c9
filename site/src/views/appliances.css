ul { margin: 0; padding: 0; list-style: none; outline: none }

.appliance {
  display: grid;
  grid-template-columns: auto minmax(0, 1fr) 4.6rem;
  gap: 0.15rem 0.75rem;
  align-items: center;
  padding-block: 0.6rem;
  border-top: 1px solid var(--border);
}

.tile { grid-row: span 2 }
.name { display: flex; gap: 0.5rem; align-items: baseline; justify-content: start; min-width: 0; text-align: start }
.name b { overflow: hidden; font-weight: 600; text-overflow: ellipsis; white-space: nowrap }
.name small { flex: none; color: var(--muted-foreground) }
.name :global(svg) { flex: none; align-self: center; width: 0.8rem; height: 0.8rem; color: var(--muted-foreground) }
.name:hover b { text-decoration: underline }
ul:empty { display: none }
[role="switch"] { justify-self: end }
.empty { padding-block: 1.5rem }

.hours { display: flex; gap: 0.3rem; align-items: center; color: var(--muted-foreground); font-weight: 400 }
.hours input::-webkit-inner-spin-button { display: none }
.hours input { appearance: textfield; width: 100%; min-height: 1.9rem; padding: 0 0.4rem; text-align: end }

.off .tile, .off :global([type="range"]) { opacity: 0.4 }
.off .name b { color: var(--muted-foreground); text-decoration: line-through }

.days { display: flex; gap: 1rem; align-items: center; justify-content: space-between }
.days select { width: 4.6rem }

@media print {
  .appliance { grid-template-columns: minmax(0, 1fr) auto; padding-block: 0.2rem }
  .tile, .name :global(svg) { display: none }
}
