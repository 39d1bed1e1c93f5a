import ./helpers { Plans, evenings }
import ./week { WeekNumber, deal }

const width = 900.0

fn flights_and_films(number: WeekNumber, plans: Plans) -> List<(Flight, Swarm)> {
  evenings(number, plans).map(game => (game.diary[game.today].flight, Swarm(game)))
}

test "the film shows each launched queen once, meeting her fate" (
  number: WeekNumber,
  plans: Plans,
) {
  for (flight, swarm) in flights_and_films(number, plans) {
    for seat, colony in Colony.all {
      flyers = swarm.flyers.filter(flyer => flyer.colony == colony)
      expect flyers.size == flight.launched[seat]
      expect flyers.count(flyer => flyer.fate is :eaten(_)) == flight.eaten[seat]
      expect flyers.count(flyer => flyer.fate is :settled(_)) == flight.settled[seat]
    }

    expect swarm.count(0.0) == Count { flying: 0, eaten: 0, stranded: 0, settled: 0 }
    expect swarm.count(2.0).flying == flight.launched.sum()
    expect swarm.count(swarm.seconds()) == Count {
      flying: 0,
      eaten: flight.eaten.sum(),
      stranded: flight.stranded.sum(),
      settled: flight.settled.sum(),
    }
  }
}

test "a gull meets each of its three queens at most, and goes home" (
  number: WeekNumber,
  plans: Plans,
) {
  for (_, swarm) in flights_and_films(number, plans) {
    for gull in 0..swarm.gulls {
      expect swarm.prey(gull).size <= 3
      for flyer in swarm.prey(gull) {
        beak =
          swarm.gull_position(gull, flyer.ends_at, width) else panic("the gull is on the fence")
        gap = beak - flyer.position(flyer.ends_at, width)
        expect gap.x.hypot(gap.y) < 0.01
      }

      expect swarm.gull_position(gull, swarm.seconds() + 0.001, width) is none
    }
  }
}

test "a settled queen flies from her home to her site" (number: WeekNumber, plans: Plans) {
  for (_, swarm) in flights_and_films(number, plans) {
    for flyer in swarm.flyers {
      :settled(site) = flyer.fate else continue
      expect flyer.position(0.0, width) == home_spot(flyer.colony, width)
      gap = flyer.position(flyer.ends_at, width) - site_spot(site, plans.layout, width)
      expect gap.x.hypot(gap.y) < 0.01
    }
  }
}

test "the fence has the day's own gulls, and nobody flies before the evening" (number: WeekNumber) {
  week = deal(number)
  var game = Game(week)
  while game.phase != :over {
    gulls = week.days[game.today].gulls
    expect Swarm(game) == Swarm { gulls, layout: :one_lawn } and game.play(:scout(1, :lawn))
    expect Swarm(game) == Swarm { gulls, layout: :one_lawn } and game.play(:launch(1, :lawn))
    expect Swarm(game).gulls == gulls and game.play(:sleep)
  }
}
