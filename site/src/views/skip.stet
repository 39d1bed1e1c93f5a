// The way to sit out the rest of the week, once your hand is empty.
import ../session

pub view SkipButton() {
  <button class="quiet" disabled={session.is_busy} on.click={session.ask_to_skip()}>
    "Skip to the map"
  </button>
}
