dialog.reading { width: min(900px, 100vw - 16px); max-width: none }
dialog.reading > header { display: flex; align-items: center; justify-content: space-between }
dialog.reading h2 { font-size: 1.6rem; color: var(--gold) }
