/* A day's page and "See what everyone knew" give their tables this class too. */
:global(.ledger) { flex: none; --row-background: var(--soil-light); border: 0; background: none }

:global(.ledger :is(th, td)) {
  height: auto;
  padding: 7px 6px;
  border-color: var(--seam);
  background: var(--soil-light);
}

:global(.ledger.scored :is(th, td)) { padding-inline: 2px; line-height: 1.2 }
small { display: block; color: var(--faint) }

/* Narrow. */
@media (max-width: 959px) {
  :global(.ledger :is(th, td)) { padding-block: 3px }
}

/* Six headings have to fit across the panel. */
@media (max-width: 359px) {
  :global(.ledger.scored thead th) { font-size: 0.7rem }
}
