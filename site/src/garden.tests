import ./flight { Lots, Sky }
import ./grounds { Sites }
import ./helpers { Plans, finished_game, fly_to_lawn }
import ./week { WeekNumber }

test "each settled queen gets a site of her own" (number: WeekNumber, plans: Plans) {
  game = finished_game(number, plans)
  nests = place_nests(game.diary)
  expect Set.of(nests.map(nest => nest.site)).size == nests.size
  for colony in Colony.all {
    expect nests.count(nest => nest.colony == colony) == game.tally(colony).nests
  }
}

test "a nest stays where it is as the week goes on" (number: WeekNumber, plans: Plans) {
  diary = finished_game(number, plans).diary
  for days in 0..diary.size {
    expect place_nests(diary[..days]) == place_nests(diary).filter(nest => nest.day < days)
  }
}

test "a colony's first nest is near the front of the lawn, above its own slab" (colony: Colony) {
  launched = Colony.all.map(it => Size(if it == colony { 1 } else { 0 }))
  flight = fly_to_lawn(
    launched,
    Sky { weather: :fine, appetite: 0, free_sites: Sites { lawn: 40 } },
    Lots { for_line: 0, for_birds: 0, for_sites: 0 },
  )
  spot = site_position(place_nests([Entry { scouts: [0, 0, 0, 0, 0, 0], flight }])[0].site)
  expect spot.y > 0.6 and (spot.x - home_position(colony).x).abs() < 1.0 / 12.0
}

test "the sites are on the lawn, and clear of each other" {
  for site in 0..site_count {
    spot = site_position(site)
    expect 0.0 < spot.x < 1.0 and 0.0 < spot.y < 1.0
    for other in 0..site {
      gap = spot - site_position(other)
      expect gap.x.hypot(gap.y) > 0.08
    }
  }
}
