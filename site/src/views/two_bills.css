.two-bills :global(tbody tr:last-child) { font-weight: 600 }
.two-bills :global(:is(th, th *)) { white-space: normal; overflow-wrap: anywhere }

@media (max-width: 40rem) {
  .two-bills :global(:is(td, th)) { min-width: 0; padding-inline: 0.2rem; font-size: 0.8125rem; white-space: normal }
}
