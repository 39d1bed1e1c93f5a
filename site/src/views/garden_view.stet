// The canvas, which is painted afresh in every frame.
import browser
import ../garden { place_nests }
import ../paint/brush
import ../paint/scene { Scene }
import ../session/current
import ../session/film

live scene = Scene {
  game: current.game,
  nests: place_nests(current.game.diary, current.layout),
  swarm: film.swarm,
}

fn animate(canvas: HTMLCanvasElement) {
  loop {
    now = await Window.next_frame()
    (elapsed, clock) = if film.wants_stillness() {
      (film.long_ago, 0.0)
    } else {
      (film.elapsed, now / 1000.0)
    }

    @scene.paint(brush.fit(canvas) else return, elapsed, clock)
  }
}

pub view GardenView(description: Str) {
  <div id="garden" class="picture">
    <canvas role="img" aria-label={description} on.mount={await animate(element)}></canvas>
  </div>
}
