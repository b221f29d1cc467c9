.two-bills :global(tbody tr:last-child) { font-weight: 600 }
.two-bills :global(:is(th, th *)) { white-space: normal; overflow-wrap: anywhere }

/* A phone has no room for four columns, so each line's name goes over its three figures. */
@media screen and (max-width: 40rem) {
  .two-bills :global(:is(table, thead, tbody)) { display: block }
  .two-bills :global(tr) { display: grid; grid-template-columns: 1fr 1fr 1.3fr; gap: 0 0.4rem; align-items: end; height: auto; padding-block: 0.4rem; border-bottom: 1px solid var(--border) }
  .two-bills :global(:is(td, th)) { height: auto; min-width: 0; padding: 0; border: 0; box-shadow: none; font-size: 0.8125rem; white-space: normal; overflow-wrap: anywhere }
  .two-bills :global(td:first-child) { grid-column: 1 / -1; font-weight: 600 }
  .two-bills :global(th:first-child) { position: absolute; clip-path: inset(50%) }
}
