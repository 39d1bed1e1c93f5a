// The canvas, which is painted afresh in every frame.
import browser
import ../garden { place_nests }
import ../paint/brush
import ../paint/scene { Scene }
import ../session

live scene = Scene {
  game: session.game,
  nests: place_nests(session.game.diary, session.layout),
  swarm: session.swarm,
}

fn animate(canvas: HTMLCanvasElement) {
  loop {
    now = await Window.next_frame()
    (elapsed, clock) = if session.wants_stillness() {
      (session.long_ago, 0.0)
    } else {
      (session.elapsed, now / 1000.0)
    }

    @scene.paint(brush.fit(canvas) else return, elapsed, clock)
  }
}

pub view GardenView(description: Str) {
  <div id="garden" class="picture">
    <canvas role="img" aria-label={description} on.mount={await animate(element)}></canvas>
  </div>
}
