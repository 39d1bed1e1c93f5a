/* A report is scrolled to with room under its headline for that button. */
#headline { scroll-margin-block: 16px 68px }

/* Sideways. */
@media (min-width: 667px) and (max-width: 959px) and (max-height: 499px) {
  #headline { scroll-margin-bottom: 50dvh }
}

/* Wide and scrolling. The headline and the button both have to fit the window. */
@media (min-width: 960px) and (max-height: 619px) {
  :global(.panel):has(#headline) { max-height: calc(100dvh - 8px) }
}
