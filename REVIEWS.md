# Reviews

## 2027-01-09, of 33f4f68: no bug found

I played the served page in Chromium, by mouse, touch and keys.

- **The rules.** 450 weeks of random moves, with and without grounds, including weeks 1 and 999999.
  I read the row of days, the odds, the reports, the days' pages and the standings off the page, and
  checked them against a model written from README.md. All agreed: the count of queens, the gulls'
  limit, shares, marks, rivals' grounds, bluffs, points, certain weather and winners. 86 weeks were
  ties, 13 had no winner and 97 ended early.
- **Phones.** In 425 of those weeks, at seven upright sizes from 360x640, every morning fitted, and so
  did every day's page at the map. I looked at a full garden and a full map in pictures.
- **Doing it twice.** Double clicks and taps on the scouts, "Stay home today", "Next morning", both
  skips and a day, at up to eleven window sizes. Enter held down, the game's keys under a day's page,
  the help and both questions, and a tap outside a day's page. None made a move that I hadn't chosen.
- **Saves and links.** Two tabs, one that had fallen behind, Back after a link, thirteen odd links, a
  save cut short, and storage that was full or blocked, which the page warns of.

### For the owner to decide

1. **"How to play" says that Rockery "risks only a few queens at a time", but it often risks most of
   them.** Open `?week=818032&grounds=1`. On Monday send no scouts and stay home. On Tuesday send three
   to the Flowerbed and stay home. Rockery flies all twelve, while Drain flies six. Of its 749 launches
   before Sunday in my weeks, 177 were of eight or more, and 26 of all twelve. A player who believes
   the help will misjudge the crowd on Rockery's ground.
2. **A save that can't be read gives a new week, and no warning.** Cut the end off the saved text and
   reload. The next move starts the record again from nothing. The old text is kept under
   `game.unread`, but the page has no way back to it. I saw this only with a save that I had edited.
3. **The ticket has any day open with its weather and all six forecasts,** but a day that hasn't been
   flown keeps them secret until the map. README.md says so, and it follows SPEC.md's private
   forecasts, so I didn't count it as a bug.
4. **The grounds' signs are too small to read in a 360x640 morning.** The buttons below them give the
   same names and points.

I tried the other gaps that README.md names, and they do as it says. A save from before the line was
drawn by lot shares out the odd queens differently, a link shows a week's deal to whoever plays it
through first, and a record edited to 2^56 weeks gives "Something went wrong" at "See the map".
