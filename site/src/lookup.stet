// What you may know about one day of the week. Its page, its evening's report and "See what
// everyone knew" all take each colony's deeds from here, so only this decides when those have a
// ground.
import ./colonies { Colony, Scouts, colony_count }
import ./flight { Weather }
import ./game { Entry, Game, points_for }
import ./grounds { Ground, Layout }
import ./week { DayNumber, Gulls, Hint }

// `scouted` is today, from when the scouts are out until the queens are.
pub type DayStatus = to_come | scouted | flown | never_reached

// What a colony has done on a day. A week without grounds has no mark, ground or points.
pub data Deeds {
  scouts: Scouts = 0,
  mark: Ground? = none,
  is_bluff: Bool = false,
  flew: Size = 0,
  ground: Ground? = none,
  eaten: Size = 0,
  stranded: Size = 0,
  nests: Size = 0,
  points: Size? = none,
}

// The lists go by seat. The weather or a forecast is none while it's secret.
pub data Facts {
  status: DayStatus,
  weather: Weather?,
  gulls: Gulls,
  forecasts: List<Hint?>,
  deeds: List<Deeds>,
} where forecasts.size == colony_count and deeds.size == colony_count

pub fn look_up(game: Game, day: DayNumber) -> Facts {
  spec is_flown = day < game.diary.size
  spec is_secret = not is_flown and game.phase != :over
  claim (result.status == :flown) == is_flown
  claim (result.status == :never_reached) == (not is_flown and game.phase == :over)
  claim (result.status == :scouted) == (day == game.today and game.phase == :launching)

  // Nobody learns the weather or a rival's forecast while it could still help them.
  claim (result.weather is none) == is_secret
  claim every colony: Colony {
    result.forecasts[colony.seat()]
      == if is_secret and colony != :you { none } else { some(game.dealt_hint(day, colony)) }
  }

  // It agrees with the day's report, and with the week that's revealed at the end.
  claim result.gulls == game.your_forecast()[day].gulls
  claim if game.diary.get(day) is some(entry) {
    result.weather == entry.flight.sky.weather
      and 3 * result.gulls == entry.flight.sky.appetite
      and every colony: Colony {
        tells_of(result.deeds[colony.seat()], entry, colony, game.layout)
      }
  }

  claim if game.revealed_week() is some(week) {
    result.weather == week.days[day].weather and every colony: Colony {
      result.forecasts[colony.seat()] == week.days[day].hints[colony.seat()]
    }
  }

  // Until a day is flown, all that it can tell of is the scouts that everyone sees.
  claim is_flown or every seat, deeds in result.deeds {
    deeds
      == if result.status == :scouted {
        Deeds {
          scouts: game.scouts[seat],
          mark: if game.layout == :one_lawn { none } else { game.marks[seat] },
        }
      } else {
        Deeds {}
      }
  }

  (dealt, yours, status) = (game.revealed_day(day), game.your_forecast()[day], status_of(game, day))
  Facts {
    status,
    weather: dealt?.weather,
    gulls: yours.gulls,
    forecasts: Colony.all.map(colony => {
      if colony == :you { some(yours.hint) } else { dealt.map(it => it.hints[colony.seat()]) }
    }),
    deeds: Colony.all.map(colony => match status {
      :flown => deeds_in(game.diary[day], colony, game.layout)
      :scouted => scouting(game.scouts[colony.seat()], game.marks[colony.seat()], game.layout)
      :to_come | :never_reached => Deeds {}
    }),
  }
}

spec fn tells_of(deeds: Deeds, entry: Entry, colony: Colony, layout: Layout) -> Bool {
  (seat, flight) = (colony.seat(), entry.flight)
  deeds.scouts == entry.scouts[seat]
    and deeds.is_bluff == entry.is_bluff(colony)
    and deeds.flew == flight.launched[seat]
    and deeds.eaten == flight.eaten[seat]
    and deeds.stranded == flight.stranded[seat]
    and deeds.nests == flight.settled[seat]
    and if layout == :one_lawn {
      deeds.mark is none and deeds.ground is none and deeds.points is none
    } else {
      deeds.mark == entry.marks[seat]
        and deeds.ground == (if deeds.flew == 0 { none } else { some(flight.grounds[seat]) })
        and deeds.points is some(points)
        and points == points_for(deeds.nests, layout, flight.grounds[seat])
    }
}

fn status_of(game: Game, day: DayNumber) -> DayStatus {
  if day < game.diary.size { return :flown }
  if game.phase == :over { return :never_reached }
  if day == game.today and game.phase == :launching { :scouted } else { :to_come }
}

fn scouting(scouts: Scouts, mark: Ground?, layout: Layout) -> Deeds {
  Deeds { scouts, mark: if layout.has_grounds { mark } else { none } }
}

fn deeds_in(entry: Entry, colony: Colony, layout: Layout) -> Deeds {
  (seat, flight) = (colony.seat(), entry.flight)
  Deeds {
    ..scouting(entry.scouts[seat], entry.marks[seat], layout),
    is_bluff: entry.is_bluff(colony),
    flew: flight.launched[seat],

    // The diary has a ground even for a colony that stayed home, but nobody saw that choice.
    ground: if layout.has_grounds and flight.launched[seat] > 0 {
      flight.grounds[seat]
    } else {
      none
    },
    eaten: flight.eaten[seat],
    stranded: flight.stranded[seat],
    nests: flight.settled[seat],
    points: if layout.has_grounds { flight.points(seat, layout) } else { none },
  }
}
