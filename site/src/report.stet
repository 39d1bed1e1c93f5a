// Puts a day's flight into words.
import ./colonies { Colony }
import ./flight { Flight }
import ./game { Entry }
import ./grounds { Layout }

// Half of all the queens in the garden.
const great_swarm = 36

pub fn headline(flight: Flight) -> Text {
  flew: Int = flight.launched.sum()
  if flew == 0 {
    return if flight.sky.weather == :fine {
      "A fine day, and nobody flew"
    } else {
      "Rain, and nobody flew"
    }
  }

  if flight.sky.weather == :rain { return "Rained off" }
  if flight.settled.sum() == 0 { return "A feast for the gulls" }
  if flew >= great_swarm { "It’s Flying Ant Day!" } else { "A thin swarm" }
}

pub fn your_day(flight: Flight, layout: Layout) -> Text {
  seat = Colony.you.seat()
  if flight.launched[seat] == 0 { return "You stayed home." }
  launched = flight.launched[seat].with_noun("queen", "queens")
  if flight.sky.weather == :rain { return "The rain stranded your {launched}." }
  founded = "Your {launched} founded {flight.settled[seat].with_noun("nest", "nests")}"
  if not layout.has_grounds { return "{founded}." }
  "{founded} on the {flight.grounds[seat].title}, for {flight.points(seat, layout)} points."
}

pub fn bluffs_called(entry: Entry) -> Text? {
  bluffers = Colony.all.filter(colony => entry.is_bluff(colony))
  if bluffers.is_empty() { return none }
  verb = if bluffers.size == 1 and bluffers[0] != :you { "was" } else { "were" }
  "{names(bluffers)} {verb} caught bluffing. Rivals will trust those scouts less."
}

// As in "You, Kerb and Drain".
pub fn names(colonies: [Colony]) -> Text {
  titles = colonies.map(colony => Text(colony.title))
  if titles.size < 2 { return titles.join("") }
  "{titles[..titles.size - 1].join(", ")} and {titles[titles.size - 1]}"
}
