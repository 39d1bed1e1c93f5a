# Flying Ant Day

Flying Ant Day is a card game that you play in a browser, against five rival ant colonies. You have
twelve winged queens and a private, noisy forecast for the week. The gulls will eat any colony that
flies alone, so you do best by guessing the day that everyone else will fly, and then landing where
they don't.

## How to run it

    stet run --watch    # serves it at http://127.0.0.1:8080
    stet prove          # proves the claims
    stet test           # runs the tests, of which the page's need Chromium
    stet release        # writes the site to site/dist

It's written in Stet, whose pages are experimental. It has only been tried in Chromium.

## How to play

Each morning, choose a ground and send up to three scouts to it, as a signal or a bluff. Read
everyone else's, and then launch some queens or stay home. The week ends with a map of the new nests,
where you can see what everyone knew, or send a friend a link to the same week. "How to play" lists
the keys.

For example, in a browser with no game under way:

1. Open <http://127.0.0.1:8080/?week=4242&grounds=1>. Your forecast for Monday is 90% fine.
2. Choose the Flowerbed, and send three scouts. Four rivals send some too.
3. Press "All", and then "Launch 12 queens at the Flowerbed".

After the flight, the report says "Your 12 queens founded 9 nests on the Flowerbed, for 27 points."
Rockery and Drain had marked the Flowerbed too, so they're caught bluffing.

| Colony | Flew | Eaten | Stranded | Nests | Points |
|-|-:|-:|-:|-:|-:|
| You (Flowerbed) | 12 | 3 | 0 | 9 | 27 |
| Kerb (Patio) | 11 | 3 | 4 | 4 | 16 |
| Compost (Patio) | 12 | 4 | 4 | 4 | 16 |
| Rockery (Lawn) | 5 | 2 | 0 | 3 | 6 |
| Drain (Lawn) | 9 | 3 | 0 | 6 | 12 |

## Rules that must always hold

These come from the brief in SPEC.md. The other rules are this game's own.

- Every launched queen is counted exactly once, as eaten, stranded or settled.
- The gulls never eat beyond the day's limit.
- Losses are shared without favoring any seat. Only the oldest saves are an exception, as below.
- Rivals decide from their own forecasts and what everyone can see, such as the scouts.

## The game's rules

**The week**

- Six colonies have 12 queens each, and a queen flies only once. There are 40 sites on three grounds.
  The Lawn has 20 at 2 points a nest, the Flowerbed 12 at 3 points, and the Patio 8 at 4 points.
- Each day has four to seven gulls, which everyone knows in advance. Each gull eats three queens.
- Three or four days are fine, and nobody sees a day's weather until the queens are out. So after
  four fine days the rest are certain rain, and after four wet ones they're certainly fine.
- The week ends on Sunday, or when all the sites or the queens run out. The most points wins. A tie
  is shared, and nobody wins without a nest.

**A day**

- All the scouts go out at once. A colony's scouts mark one ground, which everyone sees, and sending
  none marks nothing.
- Then all the queens go out at once, each colony's to one ground that it chose in secret. A full
  ground can't be chosen for scouts or queens.
- Rain strands every queen that's launched. On a fine day the gulls eat first, from the whole sky.
  Each ground's free sites then go to the survivors that chose it, and the rest are stranded, even if
  another ground has room.
- Losses and sites are shared in proportion. For the odd ones, the colonies stand in a line whose
  order is drawn by lot each day.
- If others fly, a colony is caught bluffing when it launches fewer queens than it sent scouts, or
  launches at a ground other than the one they marked. Nobody is caught twice in a day. After one
  bluff its scouts count for a half, after two for a third, and so on.

**The rivals**

- A rival weighs the gulls, the scouts and its own dealt forecast, even when the weather is certain.
  It judges a scout only by its colony's past bluffs and queens left.
- A rival launches all that it has on Sunday. One with no queens left sends no scouts, even Drain.
- Its scouts mark the Patio if today's forecast is 90%, the Flowerbed at 70%, and otherwise the Lawn.
  If that's full, they mark the *roomiest* ground, which has the most free sites.
- Kerb, Compost and Sundial fly where their scouts marked. Rockery, Drain and any rival without
  scouts take the ground that promises most. A tie in room or in promise goes to the richer ground.
- A ground promises its points a nest, times the smaller of 1 and its free sites ÷ the crowd. The
  crowd is that rival's launch plus, for each other colony that marked the ground, 4 × its scouts ÷
  (1 + its past bluffs), which is rounded down colony by colony.

**Older weeks**

- Every new week has grounds. A save from before them, or a link without `grounds=1`, gets the same
  deal on one lawn of 40 sites, where the most nests wins. Its page, its "How to play" and its
  challenge have no grounds or points.
- A week that was saved before the line was drawn by lot lines up by seat until it ends, which can
  favor a seat.

## The page's rules

**Making a move**

- Your ground starts on the roomiest each morning, and carries over from scouts to queens, even if
  you sent none. G moves it to the next ground with room.
- The odds under your hand are points on your ground, if exactly a third of the others choose it too,
  and if gulls and sites are shared in exact fractions.
- From the report that makes the weather certain, the days left show 0% or 100% with a solid icon,
  and their mornings say why. In certain rain a warning replaces the odds, but you may still scout
  and launch. Other days, and all of "See what everyone knew", show the dealt forecasts.
- With an empty hand, "Skip to the map" sits out the rest of the week. It always asks first, away
  from that button, so that a double tap can't accept. If another tab moves, the question goes.
- The game's keys do nothing while that question or a day's page is open.
- With Sound on, a flight plays a note for each queen. With reduced motion there's no film, so the
  report shows at once, and the same notes play over it at the same pace. They don't hold up the next
  move, which stops them, and a reload doesn't play them again.
- A late tap on "Skip ahead" may leave a report early. The day's page still has all of it.

**Looking up a day**

- Each day in the row opens a page, which changes nothing in the game. It doesn't step past Monday or
  Sunday, and a reload closes it.
- Once a day's queens have landed, its page gives the weather and gulls, and each colony's dealt
  forecast, scouts, mark and bluff, and what became of its queens.
- Until then it gives only what you know already, which is the gulls, your dealt forecast, weather
  that's certain, and any scouts and marks that are out. At the map, a day that was never reached
  says so, and gives its weather, gulls and forecasts.

**Saves, tabs and links**

- The game is saved in your browser when it's dealt, and after every move. The cards and the ground
  that you've picked aren't saved until you move.
- All your tabs share one game. If one has fallen behind, a move in it only brings it up to date.
- A week's link is `?week=N&grounds=1`. A link to the week that you're playing leaves it as it is, or
  starts it again if it's over. Any other asks before abandoning a week that's under way, even if
  only the grounds differ. "Abandon it" still applies after another tab has moved.
- A save that can't be read gives a new week and a notice, which stays until you close it, move or
  press "New week". Only those last two replace the save, and your record with it. So a link deals its
  week without saving it, and a reload brings the notice back. A tab that was already open keeps its
  game, and saves it at the next move.
- Your record is a private tally of the weeks that you finish. One that you play again counts again,
  and one that you abandon doesn't count.
- There's no server. A week is dealt in the browser from its number, so a determined player can look
  up its weather, as by opening its link in a private window.

**What's in view**

- On an upright phone of 360x640 or more, a day's page fits, and each morning shows the row of days,
  the garden, the plaques and the choice that's due without scrolling. The garden shrinks to make
  room, and with grounds a short phone's plaques give the points but not the nests until the flight.
- A smaller window may scroll, but no button ever covers another. Down to 320 wide, a plaque's words
  stay inside it.
- From 667x375 up, the page scrolls to the whole garden when a flight starts, and to the report's
  headline and main button when that shows. On a phone on its side, the count and "Skip ahead" are
  beside the garden, and mornings may need a scroll.
- From 1024x650 up, a report or the map shows its main button without scrolling. Its table and its
  other buttons, which come after the main one, may need a scroll.
- Each ground's sign hangs at the foot of the fence above it, clear of the gulls' meals, the sites
  and their flags. It may be too small to read on a phone, where the grounds' buttons say the same.

## What's proved

These hold for every deal and every move, and their claims are in the files that are named. Unless
they say so, they cover the rules, and not the page that shows them.

- **Every queen is counted exactly once.** A colony's tally is just what the week's flights did with
  its twelve, and no move rewrites a flown day (flight, game).
- **The gulls never eat beyond their limit, and no ground has more nests than sites.** Rain, meals,
  landings and points follow the rules above (flight, game). The grounds' sizes are only tested.
- **No seat is favored, if the lots are fair** and the week doesn't line up by seat. A colony's losses
  and nests are its share rounded up or down, and exactly its share on average. A result depends on
  the order of the line, and not on the seats (flight/fairness, flight, shares, line, game).
- **Rivals can't peek.** Each knows only its own forecast and what's public, and chooses without
  seeing the choice that you're making (game). Its mark, its ground and its launch on Sunday follow
  the rules above (rivals). How many it sends otherwise is only tested.
- **A move does what you chose.** It's refused, and changes nothing, just when it's out of turn, needs
  queens that you don't have, or names a full ground. Your starting ground, bluffs and the end of the
  week follow the rules above (game, grounds, saved_move, save).
- **Your forecast is your own,** and the whole week is revealed only when it's over (game). The
  compiler checks that no view can deal the week again or play ahead (app, package.stet). That
  nothing else gives the weather away is only tested.
- **Looking up a day gives its true facts, and no secrets,** as the rules above say. It gives no ground
  for a colony that stayed home, and no marks, grounds or points on one lawn (lookup, game).
- **Three or four days are fine, and certain weather is never wrong.** It's called certain just when
  four flown days have been fine, or four wet (week, game, save).
- **Each settled queen gets her own site** on the map, under her colony's name, on a ground that it
  chose that week (garden). That it's where she herself landed is only tested.
- **The winners and the standings go by points,** as above (standings, game). Your record counts a
  week just when it ends, and as a win just when you're a winner (save).
- **The page can't skip to the map without a yes,** or once the save has changed since the question
  (app). It's only tested that this save is the one on show, and that a yes reaches the map.
- **No move or readable save crashes or hangs the rules,** and skipping never hangs (game, save). This
  leaves out a check in dealing a forecast, a check that each nest has a site on the map, a record
  that's edited to overflow at 2^56 weeks, and the rest of the page. The other proofs say what an
  answer is, and not that there always is one.

## What's only tested

- **The lots are fair.** Over 3,000 weeks, each falls evenly and says nothing of the rest of the deal.
  A lot is the remainder of a 48-bit number, so it's uneven by a few parts in a trillion.
- **Forecasts are honest,** so one of 70% comes true about 70% of the time, in every seat. Neither the
  gulls nor the day of the week gives away the weather.
- **Good play pays.** Over 300 weeks without grounds, flying with the crowd founds more than twice the
  nests of any fixed day, reading the scouts beats trusting your forecast, and scouts draw rivals out.
- **The rivals and the odds behave as described,** and generated weeks match a plain model.
- **A save rebuilds the game that was played.** save.tests pins a save's text and hundreds of weeks'
  totals, since changing the deal or the rivals would change people's saved games and links.
- **The page follows its rules,** shows the game's own figures, and makes the move on each button.
  Tests read the canvas's pixels, but not its words. They measure the layout in Chromium, with the
  test machine's fonts, and time the notes through a fake speaker. Nobody has tried a real phone, or
  listened to the sound.

## The files, in site/src

| Part | Files |
|-|-|
| The rules | shares, line, grounds, flight, colonies, week, rivals, game, standings, odds, lookup |
| A flight's proofs | flight/fairness, with its lemmas in the rest of flight/ |
| What's stored | save, saved_move |
| Words | report, narration |
| Where things are, and how they move | geometry, garden, stage, swarm |
| The page's state | session/current (the saved game), picks, film, turns (your moves) and skipping |
| Links, keys and sound | weeks, keys, sound, speaker |
| The canvas | paint/ |
| The page | app, views/ |

Each view's styles are beside its code, and site/style.css says what each size of window gets.

Most tests are beside their code too. A page's test starts with `open_game` from driver.tests, on a
save from positions.tests, and the rules' tests share helpers.tests. The tests in layout/ measure the
page, and balance, figures, luck and model check whole weeks. The tests' models and the claims' spec
functions restate the rules on purpose, so don't merge them with the code that they check.

The tables, dialogs, toasts, shortcuts and icons are Stet's own parts, on its look. Tooltips are left
out because every figure is written beside its label, and extra/zoomable because the whole map fits.
The grounds and the days aren't widgets/tabs, since a ground opens no panel and a day opens a dialog.
The notice of a damaged save isn't a toast, since that would cover a phone's buttons.
