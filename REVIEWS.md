# Reviews

## 2027-01-09, of 33f4f68: no bug found

I played the served page in Chromium, by mouse, touch and keys.

- **The rules.** 450 weeks of random moves, with and without grounds, including weeks 1 and 999999.
  I read the row of days, the odds, the reports, the days' pages and the standings off the page, and
  checked them against a model written from README.md. All agreed: the count of queens, the gulls'
  limit, shares, marks, rivals' grounds, bluffs, points, certain weather and winners. 86 weeks were
  ties, 13 had no winner and 97 ended early.
- **Phones.** In 425 of those weeks, at seven upright sizes from 360x640, every morning fitted, and so
  did every day's page at the map. I looked at a full garden and a full map in pictures.
- **Doing it twice.** Double clicks and taps on the scouts, "Stay home today", "Next morning", both
  skips and a day, at up to eleven window sizes. Enter held down, the game's keys under a day's page,
  the help and both questions, and a tap outside a day's page. None made a move that I hadn't chosen.
- **Saves and links.** Two tabs, one that had fallen behind, Back after a link, thirteen odd links, a
  save cut short, and storage that was full or blocked, which the page warns of.

### For the owner to decide

1. **"How to play" says that Rockery "risks only a few queens at a time", but it often risks most of
   them.** Open `?week=818032&grounds=1`. On Monday send no scouts and stay home. On Tuesday send three
   to the Flowerbed and stay home. Rockery flies all twelve, while Drain flies six. Of its 749 launches
   before Sunday in my weeks, 177 were of eight or more, and 26 of all twelve. A player who believes
   the help will misjudge the crowd on Rockery's ground.
2. **A save that can't be read gives a new week, and no warning.** Cut the end off the saved text and
   reload. The next move starts the record again from nothing. The old text is kept under
   `game.unread`, but the page has no way back to it. I saw this only with a save that I had edited.
3. **The ticket has any day open with its weather and all six forecasts,** but a day that hasn't been
   flown keeps them secret until the map. README.md says so, and it follows SPEC.md's private
   forecasts, so I didn't count it as a bug.
4. **The grounds' signs are too small to read in a 360x640 morning.** The buttons below them give the
   same names and points.

I tried the other gaps that README.md names, and they do as it says. A save from before the line was
drawn by lot shares out the odd queens differently, a link shows a week's deal to whoever plays it
through first, and a record edited to 2^56 weeks gives "Something went wrong" at "See the map".

## 2027-01-09, of 18e13f3: one bug

I played the released page in Chromium, and looked where the review above didn't.

- **An empty hand,** with double clicks and taps at seventeen window sizes, slow or untidy double
  taps, and a tap just as a film ends.
- **The page against the proved rules.** The standings of 1,500 saved weeks were the same in the page
  as in native code, and memory stayed at about 5 MB.
- **Five flights.** The running count added up throughout, there was a note for each queen, with
  reduced motion too, and the plaques and the row of days gave nothing away before the landing.
- **Balance with grounds.** Of 27 simple plans, each over 2,000 weeks, following the scouts did best,
  and won a fifth of them. No fixed day won more than 9%.
- **Other windows and keys.** Phones on their side, tablets, short laptops, large text, forced colors,
  Tab and Enter alone, and keys with Ctrl, Alt or Caps Lock.
- **A change in the middle.** Another tab moved while a question, a day's page or "See what everyone
  knew" was open, a film ended under a dialog, and storage filled up and then had room again.

### Bug

1. **With an empty hand, a double tap on the scouts can end the week.**
   - **Input.** On a 390x844 touch screen, open `?week=116&grounds=1`. On Monday send three scouts and
     then all twelve queens to the Flowerbed. On Tuesday morning tap the middle of the three scouts'
     button twice, with the second tap 30 pixels to the left, still on that button, and about 0.2 s
     later. Two taps at nearly the same spot, 0.6 s apart, do it too.
   - **The right answer.** Three scouts go out, and it's still Tuesday morning. A double tap mustn't
     make the next choice for you, as session.tests says of other moves, and least of all one that
     can't be taken back. The page itself says that "your scouts can still mislead", and here they do:
     send three each morning, and you win by 18 points to Kerb's 15.
   - **What it did.** The second tap pressed "Skip to the map", which had taken the button's place.
     The rest of the week was played and saved with no question, and "Kerb takes the garden" by 24 to
     18. A mouse's double click was safe, and so were quick taps within 20 pixels of each other.

### For the owner to decide

1. **A late tap on "Skip ahead" can end the week in the same way.** In that week, send three scouts on
   Tuesday and stay home. The empty sky's film lasts under two seconds, and then "Skip to the map" is
   where "Skip ahead" was, so a single tap that's a moment late presses it. The two overlap at all five
   upright sizes that I measured, from 360x640 to 768x1024.
2. **On a small laptop, "Skip to the map" can be the only button that a report shows.** At 1366x650,
   play the ticket's case 1 to Monday evening. "Next morning" is out of sight until you scroll the
   panel. It's the same on a 1024x690 tablet. README.md promises a fit only for a phone's mornings.
3. **On a phone on its side, the flight plays out of sight.** At 844x390 you scroll down to launch, and
   the page stays there, showing the pavement and the count but none of the sky.
