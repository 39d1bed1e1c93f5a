// The question that "Skip to the map" asks. app.stet claims that no week is skipped without it.
import widgets/dialog
import ../save { Save }
import ./current
import ./turns

pub action ask() {
  skip if running

  shown = current.shown_save()
  if not await agrees_to_skip(shown) { return }
  current.finish_week(shown)
  turns.show_your_change()
}

internal fn withdraw_question() { ask.stop() }

fn agrees_to_skip(save: Save) -> Bool {
  await dialog.confirm(
    "End week {save.week} now?",
    detail: "No more scouts will go out.",
    accept: "Skip the rest",
    decline: "Keep playing",
  )
}
