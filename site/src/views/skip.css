/* The question keeps away from "Skip to the map", so that no double tap can reach its answer. */

/* Wide. It opens beside the panel. */
@media (min-width: 960px) {
  :global(.asking-to-skip dialog.confirm) { right: 400px; max-width: calc(100vw - 440px) }
}

/* Narrow. It opens at the top, since the panel's buttons are at the foot of the page. */
@media (max-width: 959px) {
  :global(.asking-to-skip dialog.confirm) { max-height: 50dvh; margin-top: 8px }
}
