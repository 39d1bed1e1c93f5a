.hand { display: grid; grid-template-columns: repeat(6, 1fr); gap: 8px 6px; padding-top: 4px }

.queen {
  position: relative;
  display: grid;
  place-items: center;
  height: var(--card-height, auto);
  aspect-ratio: 5 / 7;
  padding: 8px 2px 0;
  border-radius: 7px;
  background: var(--cream);
  box-shadow: 0 2px 3px #0008;
  color: #33231a;
  transition: translate 0.15s, background 0.15s, rotate 0.15s;
}

.queen:disabled { opacity: 0.55 }
.queen:enabled:hover, .queen:has(~ .queen:enabled:hover) { translate: 0 -2px }
.queen[aria-pressed="true"] { background: var(--gold); translate: 0 -4px; rotate: -2deg }
.rank { position: absolute; top: 2px; left: 5px; font: 700 0.75rem var(--font-heading) }
.queen :global(.ant) { width: 100%; height: var(--ant-height, auto) }

.queen :global(.wing) {
  fill: #ffffffb0;
  stroke: #8a7a66;
  stroke-width: 0.6;
  rotate: -20deg;
  transition: rotate 0.25s;
}

.queen[aria-pressed="true"] :global(.wing) { rotate: -52deg }

/* A card keeps its shape unless its window is below, and nothing else sets its height.

                        Without grounds  With grounds
     Wide, snug         its shape        56
     Wide, very short   its shape        38
     Narrow             56               56
     Narrow, snug       56               40 */

/* Wide and snug. */
@media (min-width: 960px) and (max-height: 879px) {
  :global(.has-grounds) .hand { --card-height: 56px; --ant-height: 48px }
  :global(.has-grounds) .queen { padding-top: 4px; aspect-ratio: auto }

  @media (max-height: 729px) {
    :global(.has-grounds) .hand { --card-height: 38px; --ant-height: 32px }
  }
}

/* Narrow. The hand is in one row. */
@media (max-width: 959px) {
  .hand { --card-height: 56px; --ant-height: 40px; grid-template-columns: repeat(12, minmax(0, 1fr)); gap: 2px }
  .queen { max-width: 60px; padding: 12px 0 0; aspect-ratio: auto; border-radius: 5px }

  @media (max-height: 839px) {
    :global(.has-grounds) .hand { --card-height: 40px; --ant-height: 26px }
  }
}
