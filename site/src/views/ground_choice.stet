// The three grounds to choose from, with all that's public about each.
import ../colonies { Colony }
import ../grounds { Ground, worth }
import ../session/current
import ../session/picks

pub view GroundChoice() {
  <div class="grounds" role="group" aria-label="Your ground">
    for ground in Ground.all { <GroundButton ground={ground}/> }
  </div>
}

view GroundButton(ground: Ground) {
  live game = current.game
  live free = @game.room.on(ground)
  live markers = Colony.all.filter(colony => @game.neighbor(colony).mark == ground)

  <button
    class="plain ground {ground.name}"
    aria-pressed={ground == picks.ground}
    disabled={@free == 0}
    on.click={picks.set_ground(ground)}
  >
    <b class="name">{ground.title}</b>
    <span class="facts">
      "{worth(@game.layout, ground)} points, " if @free == 0 { "full" } else { "{@free} free" }
    </span>
    if @game.phase == :launching {
      <span class="marks">
        if @markers.is_empty() { "No scouts" } else { <span class="sr-only">"Marked by "</span> }
        for colony in @markers { <b style.color={colony.color}>{colony.title}</b> " " }
      </span>
    }
  </button>
}
