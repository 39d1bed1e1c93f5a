@import "stet/look";

@palette { color: #ffc933; gray: warm }

/* This sheet has the colors and the plain tags. The frame is in src/app.css, and each view's styles
   are beside its code. Their media queries go by the names below. A window gets every row of its
   table that it's under, and the heights that a morning needs were measured in Chromium.

   WIDE is 960 and over. The panel is beside the garden, and both of a morning's steps show.

     Under  Name        What changes                       Why there
     880    snug        With grounds, the steps close up   At full size, such a morning needs up to
                        and the cards are lower.           about 850.
     780    short       Controls that aren't in use go.    Even without grounds, one needs up to 778.
     730    very short  With grounds, the cards are lower  It would need about 650, which is all that
                        again.                             a small laptop has. The rest is a margin.
     620    scrolling   The page scrolls, and a report is  The frame is never less than 620 high.
                        no taller than the window.

   NARROW is under 960. The panel is under the garden, with one step at a time and one row of cards.

     Under  Name        What changes                       Why there
     840    snug        With grounds, a morning has a      Otherwise a phone's garden, which is about
                        run-in heading, lower cards and    165 high by then, would go on shrinking.
                        buttons, and no nests on plaques.
     780    short       The gaps and the row of days are   It's the wide table's height. A phone has
                        tighter.                           to do this to fit a morning in 640.
     500    sideways    Mornings may scroll. From 667      A phone on its side is under 500, and an
                        wide, a flight's count goes        upright one is over.
                        beside the garden.

   A narrow window of 500 or more is UPRIGHT, and shrinks the garden until the morning fits.

   The other widths only fit words to their boxes. The plaques change under 1270, 1000, 760 and 360,
   the masthead, its notice and the row of days under 1100, the odds and the launch button under 380,
   and the ledger under 360. The tests in src/layout measure what has to fit. */

/* The page is the soil under the garden. */
:root {
  --soil: #1f1813;
  --soil-light: #32271f;
  --seam: #4d3e32;
  --cream: #f7eeda;
  --faint: #bfae99;
  --gold: #ffc933;
  --font-heading: "Iowan Old Style", "Palatino Linotype", Palatino, Georgia, serif;
}

html, body { background: var(--soil); color: var(--cream) }
h1, h2, h3 { margin: 0 }
h2 { font-family: var(--font-heading) }
b { white-space: nowrap }

dialog { border: 1px solid var(--seam); background: var(--soil-light); color: var(--cream) }
dialog.confirm h2 { margin-bottom: 16px }
