// What the canvas shows, in words, for someone who can't see it.
import ./colonies { Colony }
import ./game { Game }
import ./grounds { Ground }
import ./report
import ./standings
import ./week { day_names }

pub fn narrate(game: Game) -> Text {
  match game.phase {
    :scouting => "{day_names[game.today]} dawns, with {game.gulls()} gulls on the fence."
    :launching =>
      "Scouts on the pavement: {listed(Colony.all.map(it => Int(game.neighbor(it).scouts)))}."
        + marks(game)
    :evening => {
      flight = game.diary[game.today].flight
      "{flight.eaten.sum()} eaten, {flight.stranded.sum()} stranded, "
        + "{flight.settled.sum()} settled. {report.headline(flight)}"
    }
    :over => {
      nests = listed(game.tallies.map(tally => Int(tally.nests)))
      "The map of new nests: {nests}.{scores(game)} {standings.verdict(game)}"
    }
  }
}

fn marks(game: Game) -> Text {
  if not game.layout.has_grounds { return "" }
  var words = ""
  for ground in Ground.all {
    markers = Colony.all.filter(colony => game.neighbor(colony).mark == ground)
    if not markers.is_empty() {
      words.add(" {report.names(markers)} marked the {ground.title}.")
    }
  }

  words
}

fn scores(game: Game) -> Text {
  if not game.layout.has_grounds { return "" }
  " Points: {listed(game.tallies.map(tally => Int(tally.points)))}."
}

fn listed(counts: [Int]) -> Text {
  Colony.all.map(colony => "{colony.title} {counts[colony.seat()]}").join(", ")
}
