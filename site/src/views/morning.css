.step {
  display: flex;
  flex-direction: column;
  gap: 8px;
  padding-top: 12px;
  border-top: 1px solid var(--seam);
}

.step:last-child { flex: 1 }
.step:not(.now) :is(h3, p) { color: var(--faint) }
.step.now h3 { color: var(--gold) }
.step > p { font-size: 0.875rem }
.title { display: flex; align-items: center }
.title h3 { flex: 1 }

.scout-choices { display: grid; grid-template-columns: repeat(4, 1fr); gap: 6px }
.scout-choices button { gap: 0; height: 48px; padding: 0; border: 1px solid var(--seam); background: none }
.scout-choices button:enabled { border-color: var(--gold); color: var(--gold) }
.scout-choices button:enabled:hover { background: var(--seam) }
.scout-choices button.sent { border-color: var(--gold); color: var(--gold); opacity: 1 }
.scout-choices :global(.ant) { width: 24px; height: 30px; margin-inline: -2px }

.odds { font-size: 0.8rem; color: var(--faint) }
.odds dl { display: grid; grid-template-columns: repeat(3, 1fr); gap: 6px; margin: 4px 0 0 }

.odds dl div {
  display: flex;
  flex-direction: column-reverse;
  align-items: center;
  padding: 5px 0;
  border-radius: 8px;
  background: var(--soil);
}

.odds dt { font-size: inherit; font-weight: 400 }
.odds dd { margin: 0; font-size: 0.95rem; font-weight: 700; color: var(--cream) }

.alert { border: 1px solid var(--gold); background: var(--soil); font-weight: 700; color: var(--gold) }

/* Short, at any width. There's no room for the controls that aren't in use. */
@media (max-height: 779px) {
  .step:has(+ .now), .step:not(.now) .primary { display: none }
}

/* Wide and snug. The choice of ground takes some height, which the steps give up. */
@media (min-width: 960px) and (max-height: 879px) {
  :global(.has-grounds) .step { gap: 4px; padding-top: 0; border-top: 0 }
  :global(.has-grounds) .step:has(+ .now) p { display: none }
}

/* Narrow. There's room for one step at a time. */
@media (max-width: 959px) {
  .step:not(.now) { display: none }
  .step { padding-top: 6px }

  /* Snug. */
  @media (max-height: 839px) {
    :global(.has-grounds) header { line-height: 1 }
    :global(.has-grounds) header h2 { display: inline; margin-right: 6px; font-size: 1rem }
    :global(.has-grounds) header .conditions { display: inline; font-size: 0.8rem }
    :global(.has-grounds) .title button { height: 28px; min-height: 0; padding-block: 0 }
    :global(.has-grounds) .odds dl div { padding: 0 }
    :global(.has-grounds) .step .primary { min-height: 40px }
  }

  /* Short. */
  @media (max-height: 779px) {
    .step { gap: 4px; padding-top: 0; border-top: 0 }
    .odds dl { margin-top: 2px }
    .odds dl div { padding: 2px 0; line-height: 1.15 }
    .alert { padding: 8px }
  }
}

/* With grounds, the odds and the launch button have more words to fit on a line. */
@media (max-width: 379px) {
  :global(.has-grounds) .odds { font-size: 0.75rem }
  :global(.has-grounds) .primary { padding-inline: 0 }
}
