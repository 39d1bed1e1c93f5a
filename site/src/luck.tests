// The proofs that no seat is favored take it that the lots are fair. This tests that they are, and
// that nothing in a deal gives away anything else in it. The weeks are the same on every run.
import random
import ./colonies { colony_count }
import ./flight { Sky, fly }
import ./grounds { Ground, Sites }
import ./helpers { fly_to_lawn }
import ./week { Day, Week, day_count, deal }

fn many_weeks() -> List<Week> { List.filled_by(3000, i => deal(i + 1)) }

fn many_days() -> List<Day> { many_weeks().flat_map(week => week.days) }

// Pearson's chi-squared test. Fair draws fail it less than once in a million tries.
fn is_down_to_chance(counts: [Int], expected: [F64], freedom: Int) -> Bool {
  var score = 0.0
  for i, count in counts {
    gap = F64(count) - expected[i]
    score += gap * gap / expected[i]
  }

  score < F64(freedom) + 6.0 * (2.0 * F64(freedom)).sqrt() + 15.0
}

// How many of the draws leave each remainder.
fn census(draws: [Int], ways: Int) -> List<Int> {
  var counts = List.filled(ways, 0)
  for draw in draws { counts[draw % ways] += 1 }
  counts
}

fn falls_evenly(draws: [Int], ways: Int) -> Bool {
  is_down_to_chance(census(draws, ways), List.filled(ways, F64(draws.size) / F64(ways)), ways - 1)
}

// Whether the way that one draw falls says nothing of the way that its partner does.
fn are_unrelated(firsts: [Int], first_ways: Int, seconds: [Int], second_ways: Int) -> Bool {
  (rows, columns) = (census(firsts, first_ways), census(seconds, second_ways))
  cells = List.filled_by(
    firsts.size,
    i => firsts[i] % first_ways * second_ways + seconds[i] % second_ways,
  )
  expected = rows.flat_map(row => columns.map(column => F64(row * column) / F64(firsts.size)))
  is_down_to_chance(census(cells, expected.size), expected, (first_ways - 1) * (second_ways - 1))
}

fn line_lots(days: [Day]) -> List<Int> { days.map(day => Int(day.lots.for_line)) }

fn birds_lots(days: [Day]) -> List<Int> { days.map(day => Int(day.lots.for_birds)) }

fn sites_lots(days: [Day]) -> List<Int> { days.map(day => Int(day.lots.for_sites)) }

fn weathers(days: [Day]) -> List<Int> { days.map(day => Int(day.weather)) }

fn gulls(days: [Day]) -> List<Int> { days.map(day => Int(day.gulls)) }

fn hints(days: [Day], seat: Int) -> List<Int> { days.map(day => Int(day.hints[seat])) }

test "these checks notice a loaded lot, and two lots that are tied together" {
  lots = birds_lots(many_days())
  expect not falls_evenly(lots.map(lot => lot % 256), 72)
  expect not are_unrelated(lots, 30, lots.map(lot => lot + 1), 18)
}

test "each lot falls evenly, for every number of queens that can fly" {
  days = many_days()
  for lots in [birds_lots(days), sites_lots(days)] {
    for queens in 2..=72 { expect falls_evenly(lots, queens) }
  }
}

// A lot is taken modulo the number of queens, which leaves a bias too small for any test to see.
test "the lots are spread over 48 bits" {
  days = many_days()
  for lots in [line_lots(days), birds_lots(days), sites_lots(days)] {
    expect falls_evenly(lots.map(lot => lot >> 44), 16)
  }
}

test "the birds' lot says nothing of the sites' lot, for any swarm that has survivors" {
  days = many_days()
  (for_birds, for_sites) = (birds_lots(days), sites_lots(days))
  for eaten in [12, 15, 18, 21] {
    for flew in eaten + 2..=72 {
      expect are_unrelated(for_birds, flew, for_sites, flew - eaten)
    }
  }
}

test "the colonies line up in each of their 720 orders alike, whatever the other two lots are" {
  days = many_days()
  expect falls_evenly(line_lots(days), 720)
  for lots in [birds_lots(days), sites_lots(days)] {
    for queens in 2..=72 { expect are_unrelated(line_lots(days), 30, lots, queens) }
  }
}

test "each day of the week has fair lots of its own" {
  weeks = many_weeks()
  draws = List
    .filled_by(day_count, i => weeks.map(week => week.days[i]))
    .flat_map(days => [line_lots(days), birds_lots(days), sites_lots(days)])
  for i, lots in draws {
    expect falls_evenly(lots, 60)
    for earlier in draws[..i] { expect are_unrelated(lots, 12, earlier, 12) }
  }
}

test "the weather, the gulls and the forecasts say nothing of the lots" {
  days = many_days()
  for lots in [line_lots(days), birds_lots(days), sites_lots(days)] {
    expect are_unrelated(weathers(days), 2, lots, 60) and are_unrelated(gulls(days), 4, lots, 60)
    for seat in 0..colony_count { expect are_unrelated(hints(days, seat), 5, lots, 60) }
  }
}

test "neither the gulls nor the day of the week gives away the weather" {
  days = many_days()
  expect falls_evenly(weathers(days), 2) and falls_evenly(gulls(days), 4)
  expect are_unrelated(gulls(days), 4, weathers(days), 2)
  expect are_unrelated(List.filled_by(days.size, i => i), day_count, weathers(days), 2)
}

test "every seat's forecast is as good, and is drawn apart from the others" {
  days = many_days()
  for alike in [
    days.filter(day => day.weather == :fine),
    days.filter(day => day.weather == :rain),
  ] {
    all_hints = alike.flat_map(day => day.hints.map(hint => Int(hint)))
    expect are_unrelated(List.filled_by(all_hints.size, i => i), colony_count, all_hints, 5)
    for seat in 0..colony_count {
      for other in 0..seat {
        expect are_unrelated(hints(alike, seat), 5, hints(alike, other), 5)
      }
    }
  }
}

// Six colonies launch three queens each, so a thirteenth meal and a lone site each go by lot.
test "by the lots that are really dealt, the odd loss and the last site go to every seat alike" {
  sky = Sky { weather: :fine, appetite: 13, free_sites: Sites { lawn: 1 } }
  flights = many_days().map(day => fly_to_lawn([3, 3, 3, 3, 3, 3], sky, day.lots))
  unlucky = flights.map(flight => Int(flight.eaten.find(3) else panic("one colony loses three")))
  lucky = flights.map(flight => Int(flight.settled.find(1) else panic("one colony settles")))
  expect falls_evenly(unlucky, colony_count) and falls_evenly(lucky, colony_count)
}

// Seats 3, 4 and 5 make the same move, so only the luck of the lots should come between them.
test "colonies that launch alike are as likely to found the most nests" {
  sky = Sky { weather: :fine, appetite: 21, free_sites: Sites { lawn: 40 } }
  flights = many_days().map(day => fly_to_lawn([0, 4, 11, 9, 9, 9], sky, day.lots))
  wins = [3, 4, 5].map(seat => flights.count(it => it.settled[seat] == it.settled.max()))
  expect is_down_to_chance(wins, List.filled(3, F64(wins.sum()) / 3.0), 2)
}

// How often each result comes up. A result has every colony's losses and nests, so it shows who is
// unlucky together. `seats` has each colony's seat.
fn results(
  launches: [(Size, Ground)],
  seats: [Int],
  sky: Sky,
  days: [Day],
) -> Map<List<(Size, Size)>, Int> {
  var by_seat = launches.list(), counts = Map<List<(Size, Size)>, Int>()
  for colony, seat in seats { by_seat[seat] = launches[colony] }
  (launched, grounds) = (by_seat.map(it => it.0), by_seat.map(it => it.1))
  for day in days {
    flight = fly(launched, grounds, sky, day.lots)
    counts.get_or_insert(seats.map(seat => (flight.eaten[seat], flight.settled[seat])), 0) += 1
  }

  counts
}

test "however the colonies are seated, every result of a flight is as likely" {
  set_time_limit(120s)
  has_grounds = each(false, true)
  days = many_days()[..6000].list()
  var rng = random.new(1)
  for _ in 0..20 {
    launches = List.filled_by(colony_count, _ => {
      (Size(rng.between(0, 12)), if has_grounds { Ground.all[rng.below(3)] } else { Ground.lawn })
    })

    appetite = 3 * rng.between(4, 7)
    free_sites = if has_grounds {
      Sites { lawn: rng.between(1, 8), flowerbed: rng.between(1, 8), patio: rng.between(1, 8) }
    } else {
      Sites { lawn: rng.between(1, 40) }
    }

    sky = Sky { weather: :fine, appetite, free_sites }
    var seats = List.filled_by(colony_count, seat => seat)
    before = results(launches, seats, sky, days[..3000])
    rng.shuffle(edit seats)
    after = results(launches, seats, sky, days[3000..])

    // No two counts are more than six standard deviations apart.
    for outcome in before.keys() + after.keys() {
      (first, second) = (before.get(outcome) else 0, after.get(outcome) else 0)
      expect (first - second).pow(2) <= 36 * (first + second)
    }
  }
}
