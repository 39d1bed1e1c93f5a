// The saves that between them show every kind of screen.
import ../positions { Progress, WeekKind, position, week_306 }

// Both steps of each kind of morning: the first, a later one, certain rain, certainly fine, and one
// with an empty hand. In week 346, all six mark one ground on a day that's certainly fine.
pub fn mornings(kind: WeekKind) -> List<Text> {
  var saves = List<Text>()
  for (week, days) in [(4242, 0), (306, 2), (194, 4), (160, 4)] {
    saves.push(position(week, kind, quiet_days: days))
    saves.push(position(week, kind, quiet_days: days, moves: [:scout(3)]))
  }

  saves.push(position(160, kind, quiet_days: 3, moves: [:scout(3), :launch(12), :sleep]))
  saves.push(position(160, kind, quiet_days: 3, moves: [:scout(3), :launch(12), :sleep, :scout(3)]))
  if kind == :grounds {
    saves.push(position(346, kind, quiet_days: 5, moves: [:scout_at(3, :patio)]))
  }

  saves
}

pub fn crowded_evening() -> Text { position(4242, :grounds, moves: [:scout(3), :launch(12)]) }

// The last is an evening with an empty hand, which has two buttons.
pub fn screens(kind: WeekKind) -> List<Text> {
  if kind == :grounds {
    return mornings(kind) + [position(2232, kind, quiet_days: 7), crowded_evening()]
  }

  mornings(kind)
    + Progress.all.map(it => week_306(it))
    + [position(306, :one_lawn, moves: [:scout(3), :launch(12)])]
}
