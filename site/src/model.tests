// Works out each day of a week with grounds again, straight from the wording of the rules.
import ./colonies { Colony }
import ./game { Entry }
import ./grounds { Ground }
import ./helpers { Plans, finished_game }
import ./week { WeekNumber, deal }

// Grounds are numbered 0 to 2, and a nest on one is worth its number plus two.
data Books { free: [Int; 3] = [20, 12, 8], bluffs: [Int; 6] = [0; 6], points: [Int; 6] = [0; 6] }

// The richest of the open grounds that score highest.
fn Books.best(self, score: fn(Int) -> F64) -> Ground {
  open = [2, 1, 0].filter(ground => @free[ground] > 0)
  best = open.first_where(ground => open.all(other => score(other) <= score(ground) + 1e-9))
  Ground.all[best else panic("a morning has a free site")]
}

fn Books.mark(self, percent: Int) -> Ground {
  liked = max(0, (percent - 50) / 20)
  if @free[liked] > 0 { Ground.all[liked] } else { @best(ground => F64(@free[ground])) }
}

fn Books.destination(self, entry: Entry, seat: Int) -> Ground {
  if seat is 1 | 2 | 5 and entry.marks[seat] is some(mark) { return mark }
  @best(ground => {
    var crowd = Int(entry.flight.launched[seat])
    for other, mark in entry.marks {
      if other != seat and mark == Ground.all[ground] {
        crowd += 4 * entry.scouts[other] / (1 + @bluffs[other])
      }
    }

    F64(ground + 2) * min(1.0, F64(@free[ground]) / F64(crowd))
  })
}

fn Books.enter(edit self, entry: Entry) {
  flight = entry.flight
  for ground in 0..3 {
    seats = [0, 1, 2, 3, 4, 5].filter(seat => flight.grounds[seat] == Ground.all[ground])
    survivors = seats.sum(seat => flight.launched[seat] - flight.eaten[seat])
    nests = if flight.sky.weather == :fine { min(survivors, @free[ground]) } else { 0 }
    expect seats.sum(seat => flight.settled[seat]) == nests
    @free[ground] -= nests
    for seat in seats { @points[seat] += (ground + 2) * flight.settled[seat] }
  }

  for seat, launched in flight.launched {
    is_honest = launched >= entry.scouts[seat] and entry.marks[seat] == flight.grounds[seat]
    if entry.scouts[seat] > 0 and not is_honest and flight.launched.sum() > launched {
      @bluffs[seat] += 1
    }
  }
}

test "marks, grounds, bluffs and points are as the rules say" (number: WeekNumber, plans: Plans) {
  game = finished_game(number, Plans { ..plans, layout: :three_grounds })
  var books = Books {}
  for day, entry in game.diary {
    for seat in 1..6 {
      mark = books.mark(deal(number).days[day].hints[seat].percent_fine)
      expect entry.marks[seat] == if entry.scouts[seat] > 0 { some(mark) } else { none }
      expect entry.flight.grounds[seat] == books.destination(entry, seat)
    }

    books.enter(entry)
  }

  expect Colony.all.map(colony => Int(game.tally(colony).points)) == books.points
  expect Colony.all.map(colony => Int(game.neighbor(colony).bluffs)) == books.bluffs
}
