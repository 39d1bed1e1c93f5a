.goal { font-size: 1.1rem }

.rules {
  display: grid;
  grid-template-columns: repeat(auto-fit, minmax(min(300px, 100%), 1fr));
  gap: 10px;
  margin-block: 14px;
}

section { margin: 0; padding: 14px 16px; border-radius: 10px; background: var(--soil) }
section:last-child { grid-column: 1 / -1 }
section p { margin: 6px 0 0 }
h3 { display: flex; align-items: center; gap: 8px; font-size: 1rem; color: var(--gold) }

details :global(dl.shortcuts) { display: block; columns: 3; column-gap: 32px }

.rivals { display: flex; flex-wrap: wrap; gap: 4px 22px; padding: 0; list-style: none }
.rivals li { margin: 0; color: var(--faint) }
.rivals b { margin-right: 6px }
