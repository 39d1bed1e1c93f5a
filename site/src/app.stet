import ./session
import ./views/ending { Ending }
import ./views/evening { Evening }
import ./views/flying { Flying }
import ./views/forecast { Forecast }
import ./views/garden_view { GardenView }
import ./views/morning { Morning }
import ./views/plaques { Plaques }

view Page() {
  <div class="game dark">
    <header class="masthead">
      <h1>"Flying Ant Day"</h1>
      <p>"Fly alone and be eaten. Guess the day that everyone else will fly."</p>
    </header>
    <Forecast game={session.shown_game}/>
    <main>
      <div class="board">
        <GardenView/>
        <Plaques game={session.shown_game}/>
      </div>
      <section class="panel" aria-label="Your turn" tabindex="-1">
        match session.game.phase {
          :scouting | :launching => <Morning/>
          :evening if session.is_flying => <Flying/>
          :evening => <Evening entry={session.game.diary[session.game.today]}/>
          :over => <Ending/>
        }
      </section>
    </main>
  </div>
}
