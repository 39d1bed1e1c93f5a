// The panel beside or under the garden, which shows the part of the day that you've reached.
import ../session/current
import ../session/film
import ./ending { Ending }
import ./evening { Evening }
import ./flying { Flying }
import ./morning { Morning }

// The panel takes the focus when the button that had it goes, so that Tab carries on from there.
pub view Panel() {
  <section class="panel" aria-label="Your turn" tabindex="-1">
    match current.game.phase {
      :scouting | :launching => <Morning/>
      :evening if film.is_flying => <Flying/>
      :evening => <Evening entry={current.game.diary[current.game.today]}/>
      :over => <Ending/>
    }
  </section>
}
