/* Every day's page is as tall, so that the buttons stay under your finger as you step through. */
:global(dialog.reading):has(.day-page) {
  display: flex;
  flex-direction: column;
  width: min(560px, 100vw - 16px);
  height: 624px;
  max-height: calc(100dvh - 16px);
  padding: 12px clamp(10px, 3vw, 24px);
}

/* The look pulls the close button outward, which on a phone would be past the dialog's edge. */
:global(dialog.reading):has(.day-page) > :global(header) { padding-inline-end: 4px }

.day-page { display: flex; flex: 1; flex-direction: column; gap: 4px; margin: 0 }
.summary { margin: 0 }

.day-page :global(.ledger :is(th, td)) {
  padding: 5px 3px;
  font-size: clamp(0.7rem, 3.6vw, 0.95rem);
  line-height: 1.25;
  vertical-align: top;
  white-space: normal;
}

.hint { display: flex; align-items: center; gap: 4px }
.faint { color: var(--faint) }
.bluff { font-style: italic; color: var(--gold) }

footer { display: flex; gap: 8px; margin: auto 0 0; padding-top: 4px }
footer button { flex: 1; min-height: 44px; border: 1px solid var(--seam); background: none }
footer button:enabled:hover { background: var(--seam) }
