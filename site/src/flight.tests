import ./colonies { Queens }
import ./grounds { Layout }
import ./helpers { fly_to_lawn }

const lots = Lots { for_line: 0, for_birds: 0, for_sites: 0 }

fn fine(appetite: Size, free_sites: Size) -> Sky {
  Sky { weather: :fine, appetite, free_sites: Sites { lawn: free_sites } }
}

test "a colony that flies alone is eaten" {
  flight = fly_to_lawn([12, 0, 0], fine(15, 40), lots)
  expect flight.eaten == [12, 0, 0] and flight.settled == [0, 0, 0]
}

test "a crowd shares its losses, and the rest settle" {
  flight = fly_to_lawn([12, 12, 6], fine(15, 40), lots)
  expect flight.eaten == [6, 6, 3] and flight.settled == [6, 6, 3] and flight.stranded == [0, 0, 0]
}

test "survivors that find no site are stranded" {
  flight = fly_to_lawn([12, 12, 6], fine(15, 5), lots)
  expect flight.eaten == [6, 6, 3] and flight.settled == [2, 2, 1] and flight.stranded == [4, 4, 2]
}

test "rain strands everyone" {
  flight = fly_to_lawn([12, 1, 6], Sky { ..fine(15, 40), weather: :rain }, lots)
  expect flight.stranded == [12, 1, 6] and flight.eaten == [0, 0, 0]
}

test "nothing happens in an empty sky" {
  expect fly_to_lawn([0, 0], fine(15, 0), lots).stranded == [0, 0]
}

// Ten queens fly and six survive, so there are sixty ways for the two lots to fall.
test "over all the lots, a colony does exactly as well in any seat" {
  seat = each(0..4)
  var launched: List<Size> = [1, 4, 2]
  launched.insert(seat, 3)
  var eaten = 0, settled = 0
  for for_birds in 0..10 {
    for for_sites in 0..6 {
      flight = fly_to_lawn(launched, fine(4, 5), Lots { for_line: 0, for_birds, for_sites })
      eaten += flight.eaten[seat]
      settled += flight.settled[seat]
    }
  }

  expect eaten == 60 * 4 * 3 / 10 and settled == 60 * 5 * 3 / 10
}

const open_garden = Sky { weather: :fine, appetite: 15, free_sites: Layout.three_grounds.sites }

test "a ground's sites go to those that chose it, and the rest are stranded though there's room" {
  flight = fly([12, 12, 12, 9], [:patio, :lawn, :patio, :flowerbed], open_garden, lots)
  expect flight.eaten == [4, 4, 4, 3]
  expect flight.settled == [4, 8, 4, 6] and flight.stranded == [4, 0, 4, 0]
}

test "the gulls eat the same queens wherever they're bound" (
  queens: [Queens; 6],
  grounds: [Ground; 6],
  drawn: Lots,
) {
  launched = queens.map(count => Size(count))
  expect fly(launched, grounds, open_garden, drawn).eaten
    == fly_to_lawn(launched, fine(15, 40), drawn).eaten
}
