// The page's frame. README.md has a guide to the other files.
import icons { Icon }
import widgets/dialog
import widgets/shortcuts
import widgets/toasts
import ./keys
import ./narration { narrate }
import ./save { Save }
import ./session/current
import ./session/film
import ./session/skipping
import ./sound
import ./speaker { Speaker, WebAudio }
import ./views/damage { DamageNotice }
import ./views/day_page { DayPage }
import ./views/ending { Ending }
import ./views/evening { Evening }
import ./views/flying { Flying }
import ./views/forecast { Forecast }
import ./views/garden_view { GardenView }
import ./views/help { Help }
import ./views/morning { Morning }
import ./views/plaques { Plaques }
import ./week { DayNumber }
import ./weeks

with Speaker = WebAudio {}

// A Game keeps its week to itself, and no view or handler may get round that by dealing it again.
claim never uses week.deal except [Save.replay]

// The rest of a week is skipped only on a yes, and only in the very game that you were asked about.
claim before Save.finish(skipped) {
  dialog.confirm returned true and skipping.agrees_to_skip(skipped) returned true
}

view Page() {
  var listener = shortcuts.Listener()
  var open_day: DayNumber? = none
  live narration = narrate(film.shown_game)

  <div
    class="game dark"
    class.has-grounds={current.layout.has_grounds}
    class.morning={current.game.phase is :scouting | :launching}
    class.flying={film.is_flying}
    class.asking-to-skip={skipping.ask.running}
    on.keydown={
      // A dialog keeps its keys to itself, but only while it has the focus, which it can lose.
      if @open_day is not none or skipping.ask.running { return }
      if @listener.press(event, keys.commands()) is some(order) { keys.obey(order, event.repeat) }
    }
  >
    <Masthead/>
    <Forecast game={film.shown_game} on.open={@open_day = value}/>
    if @open_day is some(day) {
      <DayPage
        game={film.shown_game}
        day={day}
        on.turn={@open_day = value}
        on.close={@open_day = none}
      />
    }
    <main>
      <div class="board">
        <GardenView description={@narration}/>
        <Plaques game={film.shown_game}/>
      </div>
      <Panel/>
    </main>
    <p class="sr-only narration" role="status">{@narration}</p>
    <dialog.ConfirmDialog/>
    <toasts.ToastList/>
  </div>
}

view Masthead() {
  var shows_help = false

  <header
    class="masthead"
    class.opening={current.game.today == 0 and current.game.phase == :scouting}
  >
    <h1>"Flying Ant Day"</h1>
    if damage.shows_notice {
      <DamageNotice/>
    } else {
      <p>
        "Most {if current.layout.has_grounds { "points" } else { "nests" }} wins. "
        "Fly alone and you’re eaten, so guess the day that everyone flies."
      </p>
    }
    <small>"Week {current.week_number}"</small>
    <button class="ghost" aria-label="New week" on.click={weeks.ask_for_new_week()}>
      <Icon name={icons.shuffle}/><span>"New week"</span>
    </button>
    <button class="ghost" aria-label="Sound" aria-pressed={sound.is_on} on.click={sound.toggle()}>
      <Icon name={if sound.is_on { icons.volume_2 } else { icons.volume_x }}/><span>"Sound"</span>
    </button>
    <button class="ghost" aria-label="How to play" on.click={@shows_help = true}>
      <Icon name={icons.circle_question_mark}/><span>"How to play"</span>
    </button>
  </header>
  if @shows_help { <Help on.close={@shows_help = false}/> }
}

// The panel takes the focus when the button that had it goes, so that Tab carries on from there.
view Panel() {
  <section class="panel" aria-label="Your turn" tabindex="-1">
    match current.game.phase {
      :scouting | :launching => <Morning/>
      :evening if film.is_flying => <Flying/>
      :evening => <Evening entry={current.game.diary[current.game.today]}/>
      :over => <Ending/>
    }
  </section>
}
