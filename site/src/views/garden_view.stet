// The canvas, which is painted afresh in every frame.
import browser
import ../paint/brush
import ../paint/scene { Scene }
import ../session

live scene = Scene(session.game)

fn animate(canvas: HTMLCanvasElement) {
  loop {
    now = await Window.next_frame()
    @scene.paint(brush.fit(canvas) else return, session.elapsed, now / 1000.0)
  }
}

pub view GardenView() {
  <div class="picture">
    <canvas role="img" aria-label="The garden" on.mount={await animate(element)}></canvas>
  </div>
}
