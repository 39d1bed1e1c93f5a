.panel {
  display: flex;
  flex-direction: column;
  gap: 12px;
  overflow-y: auto;
  padding: 16px 18px;
  border-radius: 14px;
  outline: none;
  background: var(--soil-light);
}

/* The views that go in the panel share these. */
.panel :global(h2) { font-size: 1.45rem }
.panel :global(h3) { font: 700 1rem var(--font-sans) }
.panel :global(p) { margin: 0 }
.panel :global(header p) { margin-top: 4px }
.panel :global(.primary) { flex: none; min-height: 44px; margin-top: auto; font-size: 1rem; font-weight: 700 }

/* A report's main button sticks to the foot of the panel or the screen, where it covers whatever
   comes before it. So its other buttons go after it, and the launch button doesn't stick at all. */
.panel > :global(.primary) { position: sticky; bottom: 0; z-index: 2 }

.panel :global(.primary:disabled) { background: var(--seam); color: var(--faint) }
.panel :global(.quiet) { flex: none; min-height: 38px; border: 1px solid var(--seam); background: none }
.panel :global(.quiet:hover) { background: var(--seam) }
.panel :global(.eyebrow) { margin: 0; font-size: 0.8rem; font-weight: 700; color: var(--gold) }
.panel :global(.aside) { font-size: 0.875rem; color: var(--faint) }

/* Narrow. */
@media (max-width: 959px) {
  .panel { gap: 8px; overflow: visible; padding: 10px 12px 12px }
  .panel > :global(.primary) { bottom: 8px }
  .panel :global(h2) { font-size: 1.15rem }
  .panel :global(header p) { margin: 0; font-size: 0.875rem }
}

/* Narrow and short. */
@media (max-width: 959px) and (max-height: 779px) {
  :global(.morning) .panel { gap: 4px; padding-block: 6px 8px }
  :global(.morning) .panel :global(:is(h2, p)) { line-height: 1.25 }
}
