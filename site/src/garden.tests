import ./flight { Lots, Sky }
import ./grounds { Sites, worth }
import ./helpers { Plans, finished_game, fly_to_lawn }
import ./week { WeekNumber }

test "each settled queen gets a site of her own" (number: WeekNumber, plans: Plans) {
  game = finished_game(number, plans)
  nests = place_nests(game.diary, plans.layout)
  expect Set.of(nests.map(nest => nest.site)).size == nests.size
  for colony in Colony.all {
    expect nests.count(nest => nest.colony == colony) == game.tally(colony).nests
  }
}

test "a nest stays where it is as the week goes on" (number: WeekNumber, plans: Plans) {
  diary = finished_game(number, plans).diary
  for days in 0..diary.size {
    expect place_nests(diary[..days], plans.layout)
      == place_nests(diary, plans.layout).filter(nest => nest.day < days)
  }
}

test "a colony's first nest is near the front of the lawn, above its own slab" (colony: Colony) {
  launched = Colony.all.map(it => Size(if it == colony { 1 } else { 0 }))
  flight = fly_to_lawn(
    launched,
    Sky { weather: :fine, appetite: 0, free_sites: Sites { lawn: 40 } },
    Lots { for_line: 0, for_birds: 0, for_sites: 0 },
  )
  nests = place_nests([Entry { scouts: [0, 0, 0, 0, 0, 0], flight }], :one_lawn)
  spot = site_position(nests[0].site, :one_lawn)
  expect spot.y > 0.6 and (spot.x - home_position(colony).x).abs() < 1.0 / 12.0
}

test "the sites are on the lawn, and clear of each other" {
  layout = each(Layout.all)
  for site in 0..site_count {
    spot = site_position(site, layout)
    expect 0.0 < spot.x < 1.0 and 0.0 < spot.y < 1.0
    for other in 0..site {
      gap = spot - site_position(other, layout)
      expect gap.x.hypot(gap.y) > 0.08
    }
  }
}

test "each ground has as many sites on the map as it has in the rules" {
  (layout, ground) = (each(Layout.all), each(Ground.all))
  grounds = List.filled_by(site_count, site => ground_of(site, layout))
  expect grounds.count(it => it == ground) == layout.sites.on(ground)
}

test "a colony's points are the worth of its nests on the map" (number: WeekNumber, plans: Plans) {
  game = finished_game(number, plans)
  for colony in Colony.all {
    nests = place_nests(game.diary, game.layout).filter(nest => nest.colony == colony)
    expect nests.sum(nest => worth(game.layout, ground_of(nest.site, game.layout)))
      == game.tally(colony).points
  }
}
