// The saves that the page's tests start from. game.tests tells the stories of weeks 4242, 1410 and
// 2232, which are played with grounds.
import json
import ./save { Save }
import ./saved_move { SavedMove }
import ./week { WeekNumber }

// The kinds of week that a save can hold.
pub type WeekKind =
  | grounds  // Every new week.
  | one_lawn  // What a link without `grounds=1` deals.
  | by_seat  // The oldest. It has one lawn, and lines up by seat, so shares can be checked by hand.

// The text of a save in which you've sent nobody for `quiet_days`, and then made these moves.
pub fn position(
  week: WeekNumber,
  kind: WeekKind,
  quiet_days: Int = 0,
  moves: [SavedMove] = [],
) -> Text {
  var played = List<SavedMove>()
  for _ in 0..quiet_days { played.extend(quiet_day) }
  played.extend(moves)
  match kind {
    :grounds => json.encode(Save { ..Save(week, layout: :three_grounds), moves: played })
    :one_lawn => json.encode(Save { ..Save(week, layout: :one_lawn), moves: played })
    :by_seat => "\{\"week\":{week},\"moves\":{json.encode(played)}\}"
  }
}

pub const quiet_day: List<SavedMove> = [:scout(0), :launch(0), :sleep]

// Three scouts and then all twelve queens to the Flowerbed.
pub const opening: List<SavedMove> = [:scout_at(3, :flowerbed), :launch_at(12, :flowerbed)]

// By seat, week 306 goes like this if you make these moves.
//
//               weather  gulls  scouts        launched          eaten         settled
//   Monday      rain     6      2 0 0 1 3 0   0 0 0 4 0 0
//   Tuesday     rain     7      0 2 0 0 3 0
//   Wednesday   fine     5      2 2 1 2 1 2   12 9 12 6 11 7    3 2 4 1 3 2   8 7 8 4 8 5
const moves_of_week_306: List<SavedMove> = [
  :scout(2), :launch(0), :sleep, :scout(0), :launch(0), :sleep, :scout(2), :launch(12), :sleep,
]

// How far through those moves to start.
pub table Progress  | move_count: Int {
  monday            | 0
  monday_evening    | 2
  wednesday         | 6
  wednesday_scouted | 7
  wednesday_evening | 8
  finished          | 9
}

pub fn week_306(progress: Progress) -> Text {
  position(306, :by_seat, moves: moves_of_week_306[..progress.move_count])
}

// Tuesday's launch is due in week 22. If you fly the rest of your hand, that day fills the lawn.
//
//             launched        eaten         stranded      settled
//   Monday    5 8 10 6 7 0    2 3 3 2 2 0                 3 5 7 4 5 0
//   Tuesday   7 4 2 6 5 12    2 2 0 2 2 4   1 1 1 1 1 3   4 1 1 3 2 5
pub fn before_second_swarm() -> Text {
  position(22, :by_seat, moves: [:scout(3), :launch(5), :sleep, :scout(3)])
}
