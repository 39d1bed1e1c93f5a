.count { display: grid; grid-template-columns: 1fr 1fr; gap: 8px; margin: 0 }
.count div { padding: 18px 0; border-radius: 10px; background: var(--soil); text-align: center }
dt { font-size: 0.875rem; color: var(--faint) }
dd { margin: 0; font: 700 2.8rem var(--font-heading); font-variant-numeric: lining-nums }
.count div:last-child dd { color: var(--gold) }

/* Narrow. */
@media (max-width: 959px) {
  .count { grid-template-columns: repeat(4, 1fr) }
  .count div { padding: 8px 0 }
  dd { font-size: 1.8rem }
}

/* Sideways. */
@media (min-width: 667px) and (max-width: 959px) and (max-height: 499px) {
  .count { grid-template-columns: 1fr 1fr; gap: 4px }
}
