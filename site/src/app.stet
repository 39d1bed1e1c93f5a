// The page's frame. README.md has a guide to the other files.
import widgets/dialog
import widgets/shortcuts
import widgets/toasts
import ./keys
import ./narration { narrate }
import ./save { Save }
import ./session/current
import ./session/film
import ./session/skipping
import ./speaker { Speaker, WebAudio }
import ./views/day_page { DayPage }
import ./views/forecast { Forecast }
import ./views/garden_view { GardenView }
import ./views/masthead { Masthead }
import ./views/panel { Panel }
import ./views/plaques { Plaques }
import ./week { DayNumber }
import ./weeks

with Speaker = WebAudio {}

// A Game keeps its week to itself, and no view or handler may get round that by dealing it again.
claim never uses week.deal except [Save.replay]

// The rest of a week is skipped only on a yes, and only in the very game that you were asked about.
claim before Save.finish(skipped) {
  dialog.confirm returned true and skipping.agrees_to_skip(skipped) returned true
}

view Page() {
  var listener = shortcuts.Listener()
  var open_day: DayNumber? = none
  live narration = narrate(film.shown_game)

  <div
    class="game dark"
    class.has-grounds={current.layout.has_grounds}
    class.morning={current.game.phase is :scouting | :launching}
    class.flying={film.is_flying}
    class.asking-to-skip={skipping.ask.running}
    on.keydown={
      // A dialog keeps its keys to itself, but only while it has the focus, which it can lose.
      if @open_day is not none or skipping.ask.running { return }
      if @listener.press(event, keys.commands()) is some(order) { keys.obey(order, event.repeat) }
    }
  >
    <Masthead/>
    <Forecast game={film.shown_game} on.open={@open_day = value}/>
    if @open_day is some(day) {
      <DayPage
        game={film.shown_game}
        day={day}
        on.turn={@open_day = value}
        on.close={@open_day = none}
      />
    }
    <main>
      <div class="board">
        <GardenView description={@narration}/>
        <Plaques game={film.shown_game}/>
      </div>
      <Panel/>
    </main>
    <p class="sr-only narration" role="status">{@narration}</p>
    <dialog.ConfirmDialog/>
    <toasts.ToastList/>
  </div>
}
