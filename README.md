# Flying Ant Day

A card game for one player against five rival ant colonies, drawn on a canvas. You have twelve
winged queens and a private, noisy forecast for the week. The gulls will eat any colony that flies
alone, so you do best by guessing the day that everyone else will fly, and then landing where they
don't. The most points wins.

Each morning, choose a ground and send up to three scouts to it, as a signal or a bluff. Read
everyone else's, pick up some cards, and launch them or stay home. Press a day in the row to look it
up. The week ends with a map of the new nests, and you can then see what everyone knew, or send a
friend a link to the same deal. "How to play" lists the keys. The game is saved in your browser when
it's dealt, and after every move.

    stet run --watch    # serves it at http://127.0.0.1:8080
    stet prove          # proves the claims
    stet test           # runs the tests, of which the page's need Chromium
    stet release        # writes the site to site/dist

It's written in Stet, whose pages are experimental. It has only been tried in Chromium.

## The rules

SPEC.md has the brief. The numbers, and the rules that it doesn't give, are this game's own.

- Six colonies have 12 queens each. The week's 40 sites are on three grounds: the Lawn (20 sites, 2
  points a nest), the Flowerbed (12 sites, 3 points) and the Patio (8 sites, 4 points).
- Three or four days are fine. Nobody sees the weather until the queens are out.
- Once four flown days have been fine, every day left is certain rain, and once four have been wet,
  every day left is certainly fine. From that evening's report on, those days show 0% or 100% with a
  solid icon, and their mornings say why. In certain rain a warning takes the place of the odds, but
  you may still scout and launch. All other days keep the forecast that was dealt. Rivals always use
  their dealt ones, and "See what everyone knew" shows those, yours too.
- Each day has four to seven gulls, which everyone knows in advance, and each gull eats three queens.
- All the scouts go out at once, and then all the queens do. A queen flies only once.
- A colony's scouts all mark one ground, which everyone sees. Its queens for the day all fly to one
  ground, chosen in secret. A full ground can't be chosen, and sending no scouts marks nothing.
- The roomiest ground has the most free sites, and a tie goes to the richer. Your choice starts
  there each morning, and carries over from scouts to queens, even if you sent none. G moves it to
  the next ground with room. Like the cards that you've picked up, a change isn't saved until you
  move.
- Rain strands every queen that's launched. On a fine day the gulls eat first, from the whole sky.
  Then each ground's free sites go to the survivors that chose it, and any that are left over are
  stranded, even if another ground has room.
- Losses and sites are shared in proportion. For the odd ones, the colonies stand in a line whose
  order is drawn by lot each day. A week that was saved before that lot existed lines them up by
  seat until it ends, which can favor a seat.
- A colony is caught bluffing if others fly and it launches fewer queens than it sent scouts, or
  launches at a ground other than the one that they marked. Nobody is caught twice in a day. After
  one bluff its scouts count for a half, after two for a third, and so on.
- Rivals weigh their own forecast, the gulls and the scouts. In judging a scout they use only what's
  public: its colony's past bluffs, and how many queens it has left. On Sunday they launch them all.
  A rival with no queens left sends no scouts, and that includes Drain.
- A rival's scouts mark the Patio if its dealt forecast for today is 90%, the Flowerbed at 70%, and
  otherwise the Lawn. If that's full, they mark the roomiest. Kerb, Compost and Sundial fly where
  their scouts marked.
- Rockery, Drain and any rival without scouts take the ground that promises most, and a tie goes to
  the richer. A ground promises its points a nest, times the smaller of 1 and its free sites ÷ the
  crowd. The crowd is that rival's launch plus, for each other colony that marked the ground, 4 × its
  scouts ÷ (1 + its past bluffs), which is rounded down colony by colony.
- The odds under your hand are points on your chosen ground, if a third of the others choose it too,
  and if gulls and sites are shared in exact fractions. That third isn't rounded either.
- The week ends on Sunday, or when all the sites or the queens run out. The most points wins. A tie
  is shared, and nobody wins without a nest.
- Each day in the row opens a page, with its weather and gulls. Once the day is flown, that gives
  every colony's dealt forecast, its scouts, mark and bluff, and what became of its queens. At the
  map, a day that was never reached gives its weather, gulls and forecasts, and says so.
- Until the map, the page of a day that hasn't been flown gives only what you know already: the gulls,
  your own dealt forecast, weather that's certain, and today's scouts and marks once they're out. The
  rest stays secret, and today counts as flown only when its queens have landed.
- Looking up a day changes nothing, and the game's keys do nothing while its page is open. The page
  fits 360x640, doesn't step past Monday or Sunday, and is closed by a reload.
- In the garden, each ground's sign hangs at the foot of the fence above it, clear of the gulls'
  meals, the sites and their flags. It may be too small to read on a small phone, where the grounds'
  buttons say the same.
- Every new week has grounds, and its link is `?week=N&grounds=1`. A save from before the grounds, or
  a link without `grounds=1`, is dealt the same week on one lawn of 40 sites, where the most nests
  wins. Its page, its "How to play" and its challenge have no grounds or points.
- A link to the week that you're playing leaves it as it is, and once you've reached its map, starts
  it again. Any other link asks before abandoning a week that's under way, even if only the grounds
  differ.
- With Sound on, a flight plays a note for each queen. With reduced motion there's no film: the
  report shows at once, and the same notes play over it at the same pace. They don't hold up the next
  move, they stop when it's made, and a reload doesn't play them again.
- On an upright phone of 360x640 or more, each morning shows the row of days, the garden, the plaques
  and the choice that's due without scrolling, and the garden shrinks to make room. With grounds,
  a short phone's plaques give the points and leave out the nests until the flight. A smaller window
  may scroll, but no button ever covers another. Down to 320 wide, a plaque's words stay inside it.
- In a window of 1024x650 or more, a report or the map shows its main button without scrolling. Its
  table and its other buttons, which come after the main one, may need a scroll.
- From 667x375 up, the page scrolls to the whole garden when a flight starts, and to the report's
  headline and main button when it ends, or at once with reduced motion. On a phone on its side, the
  count and "Skip ahead" are beside the garden, and mornings may need a scroll.
- With an empty hand, "Skip to the map" sits out the rest of the week. It always asks first, and the
  question opens away from that button, so that a double tap can't accept it. The game's keys do
  nothing meanwhile. If another tab moves, the question goes, and nothing is skipped.
- All your tabs share one game. If one has fallen behind, a move in it only brings it up to date.
- A save that can't be read gives a new week and a notice, which stays until you close it, move or
  press "New week". Only those last two replace the save, and your record with it. So a link deals its
  week without saving it, and a reload brings the notice back. A tab that was already open keeps its
  game, and saves it at the next move.
- Your record is a private tally of the weeks that you finish. So one that you replay counts again,
  and one that you abandon doesn't count. A record that's edited by hand may overflow.
- There's no server. A week is dealt in the browser from its number, so a determined player can look
  up its weather, as by opening its link in a private window.

## What's proved

These hold for every deal and every move. The claims are in the files that are named.

Unless they say so, they cover the rules, and not the page. So it's only tested that the page shows
these facts, that it waits for the queens to land, and that each button makes the right move. The
page also rebuilds the game from your saved moves each time, and it's only tested that this gives the
game that you played.

- **Every launched queen is counted exactly once,** as eaten, stranded or settled. At every moment,
  a colony's tally is just what the week's flights did with its twelve queens. A night moves no
  queen, and no move rewrites a day that has been flown (flight, game).
- **The gulls never eat beyond the day's limit,** which is three queens for each of that day's
  gulls. On a fine day they eat their fill, and the survivors take all that they can of the sites
  that earlier days left on their ground. In the rain nobody is eaten and nobody settles (flight,
  game).
- **No ground holds more nests than it has sites,** nobody marks or flies to a full one, and a
  colony's points are just its nests' worth on the grounds that it flew to (flight, game). That the
  grounds have 20, 12 and 8 sites is only tested.
- **No seat is favored, if the lots are fair.** A colony's losses to the gulls, and its nests on its
  ground, are its exact share rounded up or down. That day's lots decide which, and on average it
  gets exactly its share, wherever it sits. A flight's result depends on the order of the line, and
  not on the seats (shares, line, flight, game). That the lots are fair is only tested. A week saved
  before the line was drawn by lot lines up by seat, so there a seat can have a better chance to win.
- **Rivals decide from their own forecasts and the visible scouts.** A rival knows only its own
  forecast and queens, the gulls, the free sites, and each other colony's scouts, mark, queens left
  and past bluffs. It sends its scouts without seeing yours, and its queens without knowing where you
  launch, or how many (game). It launches all that it has on Sunday, and chooses its mark and its
  ground as the rules above say (rivals). How many scouts it sends, and how many queens before
  Sunday, is only tested.
- **A move does what you chose.** Just that many scouts or queens go out, to just that ground. A move
  is refused, and changes nothing, just when it's out of turn, needs queens that you don't have, or
  names a full ground. Your choice starts on the roomiest ground. Who is caught bluffing, and when
  the week ends, are as the rules above say (game, grounds).
- **Your forecast is your own,** and the whole week is revealed only when the game is over (game).
  The compiler also checks that the code that draws the page can't deal the week again or play ahead
  to peek (app, package.stet). That nothing else gives the weather away early is only tested.
- **Looking up a day tells the truth, and no secrets.** A flown day gives its own weather, gulls and
  dealt forecasts, and each colony's scouts, mark, bluff, queens, ground and points. Those come from
  the same facts as its report and "See what everyone knew". A colony that stayed home has no ground,
  and a week without grounds has no marks, grounds or points. Until the map, a day that hasn't been
  flown gives no rival's forecast, no queens, and no weather unless it's certain (lookup, game).
- **Three or four days of every week are fine** (week).
- **Weather that's called certain is never wrong.** It's called so just when four flown days have
  been fine, or four wet, so it gives nothing else away (game, save).
- **Each settled queen gets a site of her own** on the map, under her colony's name, and on a ground
  that her colony chose that week (garden). That it's the ground where she herself landed is only
  tested.
- **The winners** are just those with the most points, if they have a nest, and the standings list
  every colony in order of points, or of nests in a week without grounds (standings, game). Your
  record counts a week just when it ends, and as a win just when you're a winner (save).
- **Nothing on the page can skip to the map without a yes,** or once the save has changed from the one
  that the question was about (app). It's only tested that this is the game on show, what the question
  says, that a double tap can't answer it, and that a yes does skip.
- **No move crashes or hangs the rules,** and nor does loading any save that can be read. "Skip to
  the map" never hangs, though it's only tested that it gets there (game, save).

That last proof leaves out three things that could stop with an error: a check in dealing a forecast,
a check that each new nest has a site left on the map, and adding to your record, which overflows at
2^56 weeks. Nor is the rest of the page proved never to crash. The other proofs say what an answer
is, and not that there always is one.

## What's only tested

- Over 3,000 weeks, each lot falls evenly for every size of swarm, and says nothing of the other
  two, another day's lots, the weather or the forecasts. Every result of a flight is as likely
  however the colonies are seated. A lot is a 48-bit number taken modulo the number of queens, or of
  orders, so even a perfect one would be uneven by a few parts in a trillion.
- A forecast of 70% comes true about 70% of the time, and likewise for the others. Every seat's is
  as good, and neither the gulls nor the day of the week gives away the weather.
- For every tally of fine and wet days, the page calls a day certain just when all the weeks that
  could still be dealt agree on it.
- Over 300 weeks without grounds, flying with the crowd founds more than twice the nests of any fixed
  day, reading the scouts beats trusting your forecast, and your scouts do draw rivals out.
- Over 300 weeks of each kind, Rockery's launches before Sunday are the smallest on average, and some
  are of all twelve, as "How to play" says.
- How each rival behaves, how far a bluffer is trusted, and the odds under your hand.
- Generated weeks have the marks, grounds, bluffs and points that a plain model of the rules gives.
- A save replays as the game that was played. Two deals and the totals of 200 weeks of each kind are
  pinned in save.tests, since changing the deal or the rivals would change people's saved games and
  links.
- Through one week of each kind, every day's page reads the same as that evening's report and as
  "See what everyone knew". Looking leaves the save, your cards and your ground as they were.
- A flight's film has one flyer for each queen.
- All that the page shows and does, including saving, a damaged save, two tabs, links, keys, and what's
  in view on a phone or a small laptop. Its figures are compared with the game's after every move of
  two weeks without grounds, and with worked examples in three that have them. The tests read the
  scouts, flags, gulls' meals, signs and map back from the canvas's pixels, but not the words on it.
  The layout is measured in Chromium's windows, with the test machine's fonts, and hasn't been tried
  on a real phone.

Tests count and time a flight's notes through a fake speaker. The real one is only tested to play
without an error, and nobody has listened to it.

## The code, in site/src

| Part | Files |
|-|-|
| The rules | shares, line, grounds, flight, colonies, week, rivals, game, standings, odds, lookup, save |
| Words | report, narration |
| Where things are, and how they move | geometry, garden, stage, swarm |
| State and input | session, weeks, keys, sound, speaker |
| The canvas | paint/ |
| The page | app, views/ |

The tables, dialogs, toasts, shortcuts and icons are Stet's own parts, on its look. Tooltips are left
out because every figure is written beside its label, and extra/zoomable because the whole map fits.
The grounds are plain buttons and not widgets/tabs, since choosing one opens no panel. Nor
are the days tabs, since each opens a dialog. The notice of a damaged save isn't a toast, since that
would cover a phone's buttons.
