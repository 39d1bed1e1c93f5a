// A plaque under each colony's paving slab, with all that's public about it.
import ../colonies { Colony }
import ../game { Game }

pub view Plaques(game: Game) {
  <ul class="plaques" aria-label="The colonies">
    for colony in Colony.all {
      tally = game.tally(colony)
      neighbor = game.neighbor(colony)
      <li style.color={colony.color}>
        <h2>{colony.title}</h2>
        <p class="character">{colony.character}</p>
        <p class="queens">{tally.at_home.with_noun("queen", "queens")}</p>
        <p class="nests">{tally.nests.with_noun("nest", "nests")}</p>
        if game.layout.has_grounds {
          <p class="points">{tally.points.with_noun("point", "points")}</p>
        }
        <p class="scouts">
          if game.phase is :launching | :evening { {neighbor.scouts.with_noun("scout", "scouts")} }
        </p>
        <p class="bluffs">
          if neighbor.bluffs > 0 { {neighbor.bluffs.with_noun("bluff", "bluffs")} }
        </p>
      </li>
    }
  </ul>
}
