.game {
  display: grid;
  grid-template: auto auto minmax(0, 1fr) / minmax(0, 1fr);
  gap: 12px;
  max-width: 1560px;
  height: clamp(620px, 100dvh, 980px);
  margin-inline: auto;
  padding: 10px 20px 18px;
  background: none;
  color: var(--cream);
}

main { display: grid; grid-template: minmax(0, 1fr) / minmax(0, 1fr) 380px; gap: 12px }
.board { display: grid; grid-template-rows: 1fr auto; overflow: hidden; border-radius: 14px }

/* Narrow. */
@media (max-width: 959px) {
  .game { gap: 8px; height: auto; padding: 6px 8px 16px }
  main { grid-template: auto / minmax(0, 1fr); gap: 8px }
}

/* Narrow and short. */
@media (max-width: 959px) and (max-height: 779px) {
  .game { gap: 4px; padding-top: 2px }
  main { gap: 4px }
}

/* Upright. In the morning, the garden gives up its height until the choice fits the window. It keeps
   enough to be read, and after that the page scrolls. */
@media (max-width: 959px) and (min-height: 500px) {
  .game.morning { height: 100dvh; padding-bottom: 6px }
  .morning :is(main, .board) { display: flex; flex-direction: column }
  .morning .board { min-height: calc(130px + 15vw) }
  .morning :global(.picture) { min-height: 0 }
  .morning :global(.panel) { flex: none }
}

/* Sideways. The count goes beside the garden, so that both can be seen. */
@media (min-width: 667px) and (max-width: 959px) and (max-height: 499px) {
  .flying main { grid-template-columns: minmax(0, 1fr) 170px }
}
