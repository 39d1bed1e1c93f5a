.reveal { margin-top: 10px }
.reveal :global(td) { vertical-align: top }
.hint { display: flex; align-items: center; gap: 6px; font-size: 1rem }
small { display: block; line-height: 1.3; white-space: nowrap; color: var(--faint) }
