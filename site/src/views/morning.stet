// The morning's two choices: how many scouts to send and where, and then likewise the queens.
import ../colonies { most_scouts }
import ../grounds { worth }
import ../odds { expected_nests, expected_points }
import ../session/current
import ../session/film
import ../session/picks
import ../session/turns
import ../week { appetite, day_names }
import ./ant { Ant }
import ./ground_choice { GroundChoice }
import ./hand { Hand }
import ./skip { SkipButton }

pub view Morning() {
  live game = current.game
  live gulls = @game.gulls()
  live chance = @game.your_forecast()[@game.today].hint.percent_fine

  <header>
    <h2>"{day_names[@game.today]} morning"</h2>
    <p class="conditions">
      match @game.certain_weather() {
        some(:rain) => {
          <b>"Rain is certain"</b> ", as four days have been fine and no week has more. "
        }
        some(:fine) => {
          <b>"It’s certain to be fine"</b> ", as four days have been wet and no week has more. "
        }
        none => { "Your forecast is " <b>"{@chance}% fine"</b> ". " }
      }
      "{@gulls} gulls will eat up to " <b>"{appetite(@gulls)} queens"</b> "."
      if not current.layout.has_grounds {
        " The lawn has " <b>{@game.free_sites().with_noun("free site", "free sites")}</b> "."
      }
    </p>
  </header>
  if current.layout.has_grounds { <GroundChoice/> }
  <ScoutStep/>
  <LaunchStep/>
}

view ScoutStep() {
  live is_now = current.game.phase == :scouting

  <section class="step" class.now={@is_now}>
    <h3>
      "1. Send scouts"
      if @is_now and current.layout.has_grounds { " to the {picks.ground.title}" }
    </h3>
    <p>"Everyone sees them, and takes them to mean that you’ll fly. You don’t have to."</p>
    <div class="scout-choices">
      for count in 0..=most_scouts {
        <button
          aria-label="Send {count.with_noun("scout", "scouts")}"
          class.sent={not @is_now and current.game.neighbor(:you).scouts == count}
          disabled={not @is_now or film.is_busy}
          on.click={turns.send_scouts(count)}
        >
          if count == 0 { "None" }
          for _ in 0..count { <Ant/> }
        </button>
      }
    </div>
  </section>
}

view LaunchStep() {
  live is_now = current.game.phase == :launching

  <section class="step" class.now={@is_now}>
    <div class="title">
      <h3>"2. Launch queens in secret"</h3>
      <button class="ghost small" disabled={not @is_now} on.click={picks.set_queens(0)}>
        "None"
      </button>
      <button class="ghost small" disabled={not @is_now} on.click={picks.set_queens(current.hand)}>
        "All"
      </button>
    </div>
    <Hand is_enabled={@is_now}/>
    if current.hand == 0 {
      <p>"Your hand is empty, but your scouts can still mislead."</p>
      <SkipButton/>
    }
    if @is_now and current.hand > 0 {
      if current.game.certain_weather() == :rain {
        <p class="alert">"The rain will strand every queen you launch."</p>
      } else {
        <Odds/>
      }
    }
    <button class="primary" disabled={not @is_now or film.is_busy} on.click={turns.launch()}>
      if picks.queens == 0 {
        "Stay home today"
      } else {
        "Launch {picks.queens.with_noun("queen", "queens")}"
        if current.layout.has_grounds { " at the {picks.ground.title}" }
      }
    </button>
  </section>
}

// What the cards that you've picked up would win if none, half or all of the rivals' queens flew
// too. Until you pick any, it's what your whole hand would win.
view Odds() {
  live game = current.game
  live yours = if picks.queens == 0 { current.hand } else { picks.queens }
  live rival_queens = @game.tallies.sum(tally => tally.at_home) - current.hand

  fn winnings(others: Size) -> Text {
    (eaten, free) = (appetite(@game.gulls()), @game.room.on(picks.ground))
    if not current.layout.has_grounds {
      return "{expected_nests(@yours, others, eaten, free).to_fixed(1)} nests"
    }

    points = expected_points(@yours, others, eaten, free, worth(@game.layout, picks.ground))
    "{points.to_fixed(1)} points"
  }

  <div class="odds">
    queens = @yours.with_noun("queen", "queens")
    if current.layout.has_grounds {
      <p>"If it’s fine, and ⅓ of the others land with your {queens}"</p>
    } else {
      <p>"If it’s fine, {queens} would found on average"</p>
    }
    <dl>
      for halves in 0..=2 {
        others = @rival_queens * halves / 2
        <div>
          <dt>
            if others == 0 { "alone" } else { "with {others.with_noun("other", "others")}" }
          </dt>
          <dd>{winnings(others)}</dd>
        </div>
      }
    </dl>
  </div>
}
