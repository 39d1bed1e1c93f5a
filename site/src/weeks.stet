// Moving to another week: a fresh one, or one that a friend has sent a link to.
import browser
import router
import widgets/dialog
import widgets/toasts
import ./grounds { Layout }
import ./session/current { Deal }
import ./session/turns
import ./week { WeekNumber }

fn may_leave(question: Str) -> Bool {
  if not current.is_under_way { return true }
  await dialog.confirm(
    question,
    detail: "The week that you’re playing will be lost.",
    accept: "Abandon it",
    decline: "Keep playing",
  )
}

pub action ask_for_new_week() {
  skip if running

  if await may_leave("Start a new week?") { turns.start_new_week() }
}

// The number is taken out of the address, or a reload would bring that week back.
task follow_link {
  text = router.query("week") else return
  layout: Layout = if router.query("grounds") == "1" { :three_grounds } else { :one_lawn }
  router.replace("?")
  week = WeekNumber.of(text.to_int() else 0) else {
    toasts.show("That link doesn’t name a week.", kind: :warning)
    return
  }

  is_this_week = week == current.week_number and layout == current.layout
  if is_this_week and current.game.phase != :over { return }
  if await may_leave("Play week {week} from this link?") {
    turns.start_linked_week(Deal { week, layout })
  }
}

pub action copy_challenge() {
  skip if running

  address = "{window.location.origin}{window.location.pathname}?week={current.week_number}"
  tally = current.game.tally(:you)
  (feat, link) = if current.layout.has_grounds {
    ("scored {tally.points} points", "{address}&grounds=1")
  } else {
    ("founded {tally.nests.with_noun("nest", "nests")}", address)
  }

  if await Clipboard.write("I {feat} in Flying Ant Day. Try the same week: {link}") {
    toasts.show("Copied. Your friend will be dealt the same week.", kind: :success)
  } else {
    toasts.show("This browser wouldn’t copy it. The link is {link}", kind: :warning, duration: 0s)
  }
}
