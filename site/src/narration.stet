// What the canvas shows, in words, for someone who can't see it.
import ./colonies { Colony }
import ./game { Game }
import ./report
import ./standings
import ./week { day_names }

pub fn narrate(game: Game) -> Text {
  match game.phase {
    :scouting => "{day_names[game.today]} dawns, with {game.gulls()} gulls on the fence."
    :launching =>
      "Scouts on the pavement: {listed(Colony.all.map(it => Int(game.neighbor(it).scouts)))}."
    :evening => {
      flight = game.diary[game.today].flight
      "{flight.eaten.sum()} eaten, {flight.stranded.sum()} stranded, "
        + "{flight.settled.sum()} settled. {report.headline(flight)}"
    }
    :over => {
      nests = listed(game.tallies.map(tally => Int(tally.nests)))
      "The map of new nests: {nests}. {standings.verdict(game)}"
    }
  }
}

fn listed(counts: [Int]) -> Text {
  Colony.all.map(colony => "{colony.title} {counts[colony.seat()]}").join(", ")
}
