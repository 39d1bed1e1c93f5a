# Flying Ant Day

A card game for one player against five rival ant colonies, drawn on a canvas. You have twelve
winged queens and a private, noisy forecast for the week. The gulls will eat any colony that flies
alone, so you do best by guessing the day that everyone else will fly. The most nests wins.

Each morning, send up to three scouts as a signal or a bluff. Read everyone else's, pick up some
cards, and launch them or stay home. The week ends with a map of the new nests, and you can then see
what everyone knew, or send a friend a link to the same deal. "How to play" lists the keys. The game
is saved in your browser after every move.

    stet run --watch    # serves it at http://127.0.0.1:8080
    stet prove          # proves the claims
    stet test           # runs the tests, of which the page's need Chromium
    stet release        # writes the site to site/dist

It's written in Stet, whose pages are experimental. It has only been tried in Chromium.

## The rules

SPEC.md has the brief. The numbers, and the rules that it doesn't give, are this game's own.

- Six colonies have 12 queens each, and the lawn has 40 sites for the whole week.
- Three or four days are fine. Nobody sees the weather until the queens are out.
- Each day has four to seven gulls, which everyone knows in advance, and each gull eats three queens.
- All the scouts go out at once, and then all the queens do. A queen flies only once.
- Rain strands every queen that's launched. On a fine day the gulls eat first, the survivors take
  the free sites, and any that are left over are stranded.
- A colony is caught bluffing if others fly and it launches fewer queens than it sent scouts. After
  one bluff its scouts count for a half, after two for a third, and so on.
- Rivals weigh their own forecast, the gulls and the scouts. In judging a scout they use only what's
  public: its colony's past bluffs, and how many queens it has left. On Sunday they launch them all.
- The week ends on Sunday, or when the sites or the queens run out. A tie is shared, and nobody wins
  without a nest.

## What's proved

These hold for every deal and every move. The claims are in the files that are named.

- **Every launched queen is counted exactly once,** as eaten, stranded or settled, and goes into her
  own colony's tally. A colony's queens always add up to twelve (flight, game).
- **The gulls never eat beyond the day's limit,** which is three queens for each gull. In the rain
  nobody is eaten and nobody settles, and there are never more than 40 nests (flight, game).
- **No seat is favored.** A colony's losses, and its nests among the survivors, are its exact share
  rounded up or down. Averaged over all the lots, each is exactly that share, wherever the colony
  sits (shares, flight). Dealing the lots is left to Stet's random number generator.
- **Rivals can't peek.** What a rival decides from is the same whatever the weather, the lots and
  the other colonies' forecasts. It sends its scouts without seeing yours, and its queens without
  knowing how many you launch (game).
- A move that's out of turn, or that needs queens you don't have, is refused and changes nothing
  (game). The winners are just those with the most nests, if they have any (standings).

The proofs are about calls that return, and don't show that nothing panics.

## What's only tested

- A forecast of 70% comes true about 70% of the time, and likewise for the others.
- Over 300 weeks, flying with the crowd founds more than twice the nests of any fixed day, reading
  the scouts beats trusting your forecast, and your scouts do draw rivals out.
- How each rival behaves, what counts as a bluff, when the week ends, and the odds under your hand.
- Each settled queen gets a site of her own, and a flight's film has one flyer for each queen.
- All that the page shows and does, including saving, two tabs, links, keys and a phone's layout.
  The tests read the scouts, flags, gulls' meals and map back from the canvas's pixels.

The sound is only tested to play without an error, and nobody has listened to it. A week is dealt
in the browser from its number, so a determined player could look up the weather.

## The code, in site/src

| Part | Files |
|-|-|
| The rules | shares, flight, colonies, week, rivals, game, standings, odds, save |
| Words | report, narration |
| Where things are, and how they move | geometry, garden, stage, swarm |
| State and input | session, weeks, keys, sound |
| The canvas | paint/ |
| The page | app, views/ |

The tables, dialogs, toasts, shortcuts and icons are Stet's own parts, on its look. Tooltips are left
out because every figure is written beside its label, and extra/zoomable because the whole map fits.
