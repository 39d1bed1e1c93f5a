// The page's state: the game, the cards and the ground that you've picked, and how far the last
// move has played out. A move is saved as soon as it's made, and what follows on the canvas is only
// a replay of it.
import storage
import widgets/dialog
import ./colonies { Queens, Scouts }
import ./game { Move }
import ./grounds { Ground, Layout }
import ./save { Save }
import ./saved_move { SavedMove }
import ./swarm { Swarm }
import ./week { WeekNumber, last_week_number }

// By this many seconds, any move has played out.
pub const long_ago = 60.0

// This stands in while there's no save that can be read.
var first_week = Save(random_week(), layout: :three_grounds)

live saved = storage.slot("game", @first_week, on.outside_change: catch_up())

// A tab that was open when the save was damaged still has the game, and saves it at the next move.
live is_save_lost = @saved.is_unreadable and @saved.found is none
var is_notice_closed = false
pub live shows_damage_notice = @is_save_lost and not @is_notice_closed

pub live week_number = @saved.value.week
pub live record = @saved.value.record
pub live game = @saved.value.replay()
pub live is_under_way = not @saved.value.moves.is_empty() and @game.phase != :over
pub live hand = @game.tally(:you).at_home
pub live layout = @game.layout

// How many queens you're about to launch.
pub var picked: Queens = 0

// Where you're about to send scouts or queens.
var changed_ground: Ground? = none
pub live ground = @changed_ground else @game.your_ground

// The seconds since the last move.
pub var elapsed = long_ago

// Whether that move was made with reduced motion. It takes as long to play out, but is only heard.
var is_still = false

pub live swarm = Swarm(@game)

live running_time = match @game.phase {
  :scouting | :launching => 0.7
  :evening => @swarm.seconds()
  :over => 1.5
}

live is_playing_out = @elapsed < @running_time
pub live is_flight_audible = @is_playing_out and @game.phase == :evening
pub live is_flying = @is_flight_audible and not @is_still

// No move is taken while you're watching one, or for half a second if there's nothing to watch. So
// the second half of a double click can't make the next choice for you.
pub live is_busy = if @is_still { @elapsed < 0.5 } else { @is_playing_out }

// The scores wait for the queens to land.
pub live shown_game = if @is_flying { @saved.value.replay_all_but_last() } else { @game }

// A newcomer's week is saved at once, or a reload or another tab would deal them a different one. A
// save that can't be read may be a later version's, so that's left alone until they move.
task keep_first_week {
  if @saved.found is none and not @saved.is_unreadable { @saved.set(@saved.value) }
}

task play_out {
  run while @is_playing_out

  var last_frame = await Window.next_frame()
  loop {
    now = await Window.next_frame()

    // A hidden tab gets no frames, so a long gap counts as a short one.
    @elapsed += min(now - last_frame, 250.0) / 1000.0
    last_frame = now
  }
}

fn random_week() -> WeekNumber { 1 + Random.below(last_week_number) }

pub fn pick(count: Int) {
  if @game.phase == :launching { @picked = count.clamp(0, @hand) }
}

pub fn choose(choice: Ground) {
  if @game.phase is :scouting | :launching and @game.room.on(choice) > 0 {
    @changed_ground = choice
  }
}

pub fn choose_next_ground() {
  open = Ground.all.filter(it => @game.room.on(it) > 0)
  first = open.first() else return
  choose(open.first_where(it => Int(it) > Int(@ground)) else first)
}

pub fn send_scouts(count: Scouts) { play(:scout(count, @ground)) }

pub fn launch() { play(:launch(@picked, @ground)) }

// A change goes to the newest save, which this tab may not have heard of. You chose it for the game
// on show, so each of those below is dropped if that's out of date, and the tab just catches up.
pub fn play(move: Move) {
  shown = copy @saved.value
  if not @is_busy and @saved.change(it => it == shown and it.add(SavedMove(move, it.layout))) {
    begin_replay()
  }
}

pub action ask_to_skip() {
  skip if running

  shown = copy @saved.value
  if not await agrees_to_skip(shown) { return }
  @saved.change(it => if it == shown { it.finish() })
  begin_replay()
}

fn agrees_to_skip(save: Save) -> Bool {
  await dialog.confirm(
    "End week {save.week} now?",
    detail: "No more scouts will go out.",
    accept: "Skip the rest",
    decline: "Keep playing",
  )
}

pub fn start_new_week() { start_week(random_week(), :three_grounds) }

fn start_week(week: WeekNumber, new_layout: Layout) {
  shown = copy @saved.value
  @saved.change(it => if it == shown { it = Save(week, layout: new_layout, record: it.record) })
  begin_replay()
}

// A link is followed before you've been told of a damaged save, so it mustn't replace one.
pub fn start_linked_week(week: WeekNumber, new_layout: Layout) {
  if @is_save_lost {
    @first_week = Save(week, layout: new_layout)
  } else {
    start_week(week, new_layout)
  }
}

pub fn close_damage_notice() { @is_notice_closed = true }

fn begin_replay() {
  @picked = 0
  @changed_ground = none
  @elapsed = 0.0
  @is_still = wants_stillness()
}

pub fn skip_replay() { @elapsed = long_ago }

pub fn wants_stillness() -> Bool { Window.matches_media("(prefers-reduced-motion: reduce)") }

// Another tab has moved.
fn catch_up() {
  ask_to_skip.stop()
  @picked = 0
  @changed_ground = none
  skip_replay()
}
