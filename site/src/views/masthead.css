.masthead { display: flex; align-items: center; gap: 4px }
.masthead h1 { font-size: 1.8rem; white-space: nowrap; color: var(--gold) }
.masthead p { flex: 1; margin: 4px 14px 0; color: var(--faint) }
.masthead small { margin-right: 8px; white-space: nowrap; color: var(--faint) }

/* The line beside the title goes under it, and shows only until your first move. */
@media (max-width: 1099px) {
  .masthead { flex-wrap: wrap }
  .masthead h1 { flex: 1 }
  .masthead p { order: 1; flex: 100%; margin: 0; font-size: 0.85rem }
  .masthead:not(.opening) p { display: none }
}

/* Narrow. */
@media (max-width: 959px) {
  .masthead h1 { font-size: 1.35rem }
  .masthead :is(small, button span) { display: none }
}
