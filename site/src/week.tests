test "a week has three or four fine days, and its number deals it again" (number: WeekNumber) {
  week = deal(number)
  expect 3 <= week.days.count(day => day.weather == :fine) <= 4
  expect deal(number) == week
}

test "each hint comes true as often as it says, for every seat" {
  days = List.filled_by(1500, i => deal(i + 1)).flat_map(week => week.days)
  for seat in 0..colony_count {
    for hint in Hint.all {
      hinted = days.filter(day => day.hints[seat] == hint)
      percent = 100 * hinted.count(day => day.weather == :fine) / hinted.size
      expect (percent - hint.percent_fine).abs() <= 4
    }
  }
}

test "the colonies don't all get the same forecast" {
  expect deal(1).days.all(day => day.hints.any(hint => hint != day.hints[0]))
}
