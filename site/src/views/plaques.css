.plaques {
  display: grid;
  grid-template-columns: repeat(6, minmax(0, 1fr));
  gap: 2px;
  margin: 0;
  padding: 0;
  list-style: none;
}

li {
  display: grid;
  grid-template-columns: auto auto;
  justify-content: space-between;
  margin: 0;
  padding: 8px 12px 10px;
  border-top: 4px solid;
  background: var(--soil-light);
}

h2 { grid-column: 1 / -1; font-size: 1.1rem; color: inherit }
p { min-height: 1lh; margin: 0; font-size: 0.85rem; white-space: nowrap; color: var(--cream) }
.character { grid-column: 1 / -1; margin-bottom: 4px; font-size: 0.78rem; color: var(--faint) }
.nests, .bluffs { text-align: end }
.points { grid-column: 1 / -1; font-weight: 700 }
.scouts { font-weight: 700; color: inherit }
.bluffs { font-style: italic; color: var(--faint) }

/* A plaque's figures go in one column. */
@media (max-width: 1269px) {
  li { grid-template-columns: 1fr; justify-items: center; padding: 4px 0 }
}

@media (min-width: 960px) and (max-width: 999px) {
  .character { letter-spacing: -0.03em }
}

@media (max-width: 759px) {
  h2 { font-size: min(0.76rem, 3.3vw) }
  p { font-size: clamp(0.65rem, 3vw, 0.7rem); line-height: 1.2 }
  .character { display: none }
}

/* "12 queens" is too wide for a plaque, so its number goes above the word. */
@media (max-width: 359px) {
  .queens { width: min-content; white-space: normal; text-align: center }
}

/* Narrow and snug. A morning has room for the points or the nests, but not both. */
@media (max-width: 959px) and (max-height: 839px) {
  :global(.morning) .nests:has(+ .points) { display: none }
}
