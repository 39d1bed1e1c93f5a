import ./colonies { Scouts }
import ./flight { Lots, Sky, Weather }
import ./grounds { Sites }
import ./helpers { fly_to_lawn }

fn flown(weather: Weather, launched: [Size]) -> Flight {
  fly_to_lawn(
    launched,
    Sky { weather, appetite: 12, free_sites: Sites { lawn: 40 } },
    Lots { for_line: 0, for_birds: 0, for_sites: 0 },
  )
}

expect headline(flown(:fine, [0, 0])) == "A fine day, and nobody flew"
expect headline(flown(:rain, [0, 0])) == "Rain, and nobody flew"
expect headline(flown(:rain, [12, 12, 12])) == "Rained off"
expect headline(flown(:fine, [6, 6])) == "A feast for the gulls"
expect headline(flown(:fine, [12, 12, 11])) == "A thin swarm"
expect headline(flown(:fine, [12, 12, 12])) == "It’s Flying Ant Day!"

expect your_day(flown(:fine, [0, 12]), :one_lawn) == "You stayed home."
expect your_day(flown(:rain, [1, 12]), :one_lawn) == "The rain stranded your 1 queen."
expect your_day(flown(:fine, [6, 12]), :one_lawn) == "Your 6 queens founded 2 nests."

test "bluffers are named" {
  flight = flown(:rain, [0, 5, 0, 0, 0, 0])
  expect bluffs_called(Entry { scouts: [0, 3, 0, 0, 0, 0], flight }) is none
  for (scouts, opening) in [
    ([1, 3, 0, 0, 0, 0], "You were caught"),
    ([0, 3, 0, 0, 3, 0], "Drain was caught"),
    ([1, 3, 1, 0, 3, 0], "You, Compost and Drain were caught"),
  ] {
    entry = Entry { scouts: scouts.map(count => Scouts(count)), flight }
    expect (bluffs_called(entry) else "").starts_with(opening)
  }
}
