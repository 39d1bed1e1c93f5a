.forecast {
  display: grid;
  grid-template-columns: repeat(7, minmax(0, 1fr));
  gap: 8px;
  margin: 0;
  padding: 0;
  list-style: none;
}

li { margin: 0 }

/* Each day is raised like a key, and goes down when it's pressed. */
button {
  display: grid;
  grid-template-columns: auto 1fr;
  align-items: center;
  gap: 0 12px;
  width: 100%;
  height: 100%;
  padding: 8px 14px;
  border: 2px solid var(--edge);
  border-radius: 12px;
  background: var(--soil-light);
  box-shadow: 0 2px var(--edge);
  line-height: 1.25;
  white-space: nowrap;
  cursor: pointer;
  --edge: #75604d;
}

.flown button { background: none }
.today button { --edge: var(--gold) }
li button:hover { background: var(--seam) }
button:active { box-shadow: none; translate: 0 2px }
li .weather { grid-area: 1 / 1 / 4; font-size: 36px }

.name { font: 600 0.8rem var(--font-sans); color: var(--faint) }
.today .name { color: var(--gold) }
.chance { font-size: 1.05rem; font-weight: 700 }
.detail { font-size: 0.8rem; color: var(--faint) }

.weather { display: inline-flex }
.weather :global(svg) { width: 1em; height: 1em; stroke-width: 1.6 }
.sunny, .fine { color: #ffc933 }
.bright { color: #f7e3a1 }
.cloudy { color: #cfcac4 }
.showery, .rain { color: #8fb8e6 }
.stormy { color: #8f97f0 }

/* A certain day's icon is solid, unlike a hint's or a flown day's. */
.certain :global(svg) { fill: currentColor }

/* A day's icon goes among its words, and those are cut short. */
@media (max-width: 1099px) {
  .forecast { gap: 4px }
  button { grid-template-columns: 1fr; justify-items: center; padding: 4px 0; border-radius: 9px }
  li .weather { grid-area: auto; font-size: 22px }
  .roomy { display: none }
  .chance { font-size: min(0.9rem, 4vw) }
  .name, .detail { font-size: 0.72rem }
}

/* Narrow and short. */
@media (max-width: 959px) and (max-height: 779px) {
  button { padding: 1px 0; line-height: 1.15 }
  li .weather { font-size: 18px }
}
