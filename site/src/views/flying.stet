// A running count while the queens are in the air.
import ../session/film

pub view Flying() {
  live count = film.swarm.count(film.elapsed)

  // In a short window, you've had to scroll away from the garden to launch.
  task show_garden { Window.scroll_into_view("garden") }

  <header>
    <h2>
      if film.swarm.flyers.is_empty() { "The sky stays empty…" } else { "Up they go!" }
    </h2>
  </header>
  <dl class="count">
    <div><dt>"Flying"</dt><dd>"{@count.flying}"</dd></div>
    <div><dt>"Eaten"</dt><dd>"{@count.eaten}"</dd></div>
    <div><dt>"Stranded"</dt><dd>"{@count.stranded}"</dd></div>
    <div><dt>"Settled"</dt><dd>"{@count.settled}"</dd></div>
  </dl>
  <button class="quiet" on.click={film.skip_ahead()}>"Skip ahead"</button>
}
