// The way to sit out the rest of the week, once your hand is empty.
import ../session/film
import ../session/skipping

pub view SkipButton() {
  <button class="quiet" disabled={film.is_busy} on.click={skipping.ask()}>"Skip to the map"</button>
}
