import browser
import ./paint/brush
import ./paint/scene { paint_scene }

fn animate(canvas: HTMLCanvasElement) {
  loop {
    now = await Window.next_frame()
    paint_scene(brush.fit(canvas) else return, now / 1000.0)
  }
}

view Page() {
  <main>
    <h1>"Flying Ant Day"</h1>
    <canvas role="img" aria-label="The garden" on.mount={await animate(element)}></canvas>
  </main>
}
