const lots = Lots { for_line: 0, for_birds: 0, for_sites: 0 }

fn fine(appetite: Size, free_sites: Size) -> Sky { Sky { weather: :fine, appetite, free_sites } }

test "a colony that flies alone is eaten" {
  flight = fly([12, 0, 0], fine(15, 40), lots)
  expect flight.eaten == [12, 0, 0] and flight.settled == [0, 0, 0]
}

test "a crowd shares its losses, and the rest settle" {
  flight = fly([12, 12, 6], fine(15, 40), lots)
  expect flight.eaten == [6, 6, 3] and flight.settled == [6, 6, 3] and flight.stranded == [0, 0, 0]
}

test "survivors that find no site are stranded" {
  flight = fly([12, 12, 6], fine(15, 5), lots)
  expect flight.eaten == [6, 6, 3] and flight.settled == [2, 2, 1] and flight.stranded == [4, 4, 2]
}

test "rain strands everyone" {
  flight = fly([12, 1, 6], Sky { ..fine(15, 40), weather: :rain }, lots)
  expect flight.stranded == [12, 1, 6] and flight.eaten == [0, 0, 0]
}

test "nothing happens in an empty sky" { expect fly([0, 0], fine(15, 0), lots).stranded == [0, 0] }

// Ten queens fly and six survive, so there are sixty ways for the two lots to fall.
test "over all the lots, a colony does exactly as well in any seat" {
  seat = each(0..4)
  var launched: List<Size> = [1, 4, 2]
  launched.insert(seat, 3)
  var eaten = 0, settled = 0
  for for_birds in 0..10 {
    for for_sites in 0..6 {
      flight = fly(launched, fine(4, 5), Lots { for_line: 0, for_birds, for_sites })
      eaten += flight.eaten[seat]
      settled += flight.settled[seat]
    }
  }

  expect eaten == 60 * 4 * 3 / 10 and settled == 60 * 5 * 3 / 10
}
