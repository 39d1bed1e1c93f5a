@import "stet/look";

@palette { color: #ffc933; gray: warm }

/* The page is the soil under the garden. Each view's own styles are beside its code. */
:root {
  --soil: #1f1813;
  --soil-light: #32271f;
  --seam: #4d3e32;
  --cream: #f7eeda;
  --faint: #bfae99;
  --gold: #ffc933;
  --font-heading: "Iowan Old Style", "Palatino Linotype", Palatino, Georgia, serif;
}

html, body { background: var(--soil); color: var(--cream) }
h1, h2, h3 { margin: 0 }
h2 { font-family: var(--font-heading) }
b { white-space: nowrap }

.game {
  display: grid;
  grid-template: auto auto minmax(0, 1fr) / minmax(0, 1fr);
  gap: 12px;
  max-width: 1560px;
  height: clamp(620px, 100dvh, 980px);
  margin-inline: auto;
  padding: 10px 20px 18px;
  background: none;
  color: var(--cream);
}

.masthead { display: flex; align-items: center; gap: 4px }
.masthead h1 { font-size: 1.8rem; white-space: nowrap; color: var(--gold) }
.masthead p { flex: 1; margin: 4px 14px 0; color: var(--faint) }
.masthead small { margin-right: 8px; white-space: nowrap; color: var(--faint) }

main { display: grid; grid-template: minmax(0, 1fr) / minmax(0, 1fr) 380px; gap: 12px }

.board { display: grid; grid-template-rows: 1fr auto; overflow: hidden; border-radius: 14px }
.picture { position: relative; scroll-margin-block: 4px }
.picture canvas { position: absolute; inset: 0; width: 100%; height: 100% }

.panel {
  display: flex;
  flex-direction: column;
  gap: 12px;
  overflow-y: auto;
  padding: 16px 18px;
  border-radius: 14px;
  outline: none;
  background: var(--soil-light);
}

.panel h2 { font-size: 1.45rem }
.panel h3 { font: 700 1rem var(--font-sans) }
.panel p { margin: 0 }
.panel header p { margin-top: 4px }
.panel .primary { flex: none; min-height: 44px; margin-top: auto; font-size: 1rem; font-weight: 700 }

/* A report's main button sticks to the foot of the panel or the screen, where it covers whatever
   comes before it. So its other buttons go after it, and the launch button doesn't stick at all. */
.panel > .primary { position: sticky; bottom: 0; z-index: 2 }

/* A report is scrolled to with room under its headline for that button. */
#headline { scroll-margin-block: 16px 68px }

.panel .primary:disabled { background: var(--seam); color: var(--faint) }
.panel .quiet { flex: none; min-height: 38px; border: 1px solid var(--seam); background: none }
.panel .quiet:hover { background: var(--seam) }
.panel .eyebrow { margin: 0; font-size: 0.8rem; font-weight: 700; color: var(--gold) }
.panel .aside { font-size: 0.875rem; color: var(--faint) }

.ledger { flex: none; --row-background: var(--soil-light); border: 0; background: none }
.ledger :is(th, td) { height: auto; padding: 7px 6px; border-color: var(--seam); background: var(--soil-light) }
.ledger.scored :is(th, td) { padding-inline: 2px; line-height: 1.2 }
.ledger.scored small { display: block; color: var(--faint) }
.reveal { margin-top: 10px }
.reveal td { vertical-align: top }

dialog { border: 1px solid var(--seam); background: var(--soil-light); color: var(--cream) }
dialog.confirm h2 { margin-bottom: 16px }
dialog.reading { width: min(900px, 100vw - 16px); max-width: none }
dialog.reading > header { display: flex; align-items: center; justify-content: space-between }
dialog.reading h2 { font-size: 1.6rem; color: var(--gold) }

/* The question keeps away from "Skip to the map", so that no double tap can reach its answer. It's
   beside the panel, or above the foot of the page, where the panel's buttons are on a phone. */
@media (min-width: 960px) {
  .asking-to-skip dialog.confirm { right: 400px; max-width: calc(100vw - 440px) }
}

@media (max-width: 959px) {
  .asking-to-skip dialog.confirm { max-height: 50dvh; margin-top: 8px }
}

@media (max-width: 1099px) {
  .masthead { flex-wrap: wrap }
  .masthead h1 { flex: 1 }
  .masthead p { order: 1; flex: 100%; margin: 0; font-size: 0.85rem }
  .masthead:not(.opening) p { display: none }
}

@media (max-width: 959px) {
  .game { gap: 8px; height: auto; padding: 6px 8px 16px }
  .masthead h1 { font-size: 1.35rem }
  .masthead :is(small, button span) { display: none }
  main { grid-template: auto / minmax(0, 1fr); gap: 8px }
  .picture { aspect-ratio: 3 / 2; width: 100%; max-height: 70dvh }
  .panel { gap: 8px; overflow: visible; padding: 10px 12px 12px }
  .panel > .primary { bottom: 8px }
  .ledger :is(th, td) { padding-block: 3px }
  .panel h2 { font-size: 1.15rem }
  .panel header p { margin: 0; font-size: 0.875rem }
}

/* In the morning, the garden gives up its height until the choice fits the window. It keeps enough
   to be read, and after that the page scrolls. A phone on its side has to scroll anyway. */
@media (max-width: 959px) and (min-height: 500px) {
  .game.morning { height: 100dvh; padding-bottom: 6px }
  .morning :is(main, .board) { display: flex; flex-direction: column }
  .morning .board { min-height: calc(130px + 15vw) }
  .morning .picture { min-height: 0 }
  .morning .panel { flex: none }
}

@media (max-width: 959px) and (max-height: 779px) {
  .game { gap: 4px; padding-top: 2px }
  main { gap: 4px }
  .morning .panel { gap: 4px; padding-block: 6px 8px }
  .morning .panel :is(h2, p) { line-height: 1.25 }
}

/* On a phone on its side, the count goes beside the garden, so that both can be seen. */
@media (min-width: 667px) and (max-width: 959px) and (max-height: 499px) {
  .flying main { grid-template-columns: minmax(0, 1fr) 170px }
  #headline { scroll-margin-bottom: 50dvh }
}

/* The page scrolls in a window this short, and a report's headline and button both have to fit. */
@media (min-width: 960px) and (max-height: 619px) {
  .panel:has(#headline) { max-height: calc(100dvh - 8px) }
}

@media (max-width: 359px) {
  .ledger.scored thead th { font-size: 0.7rem }
}
