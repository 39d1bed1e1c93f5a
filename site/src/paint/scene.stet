// Paints the garden, from back to front.
import ../colonies { Colony }
import ../game { Game }
import ../garden { Nest, place_nests }
import ../geometry { ease }
import ../stage { perch_spot }
import ./brush { Brush }
import ./creatures { paint_gull }
import ./ground
import ./light { Light, dawn, downpour, night, sunshine }
import ./sky
import ./street

// All that a frame needs to know about the game, which is worked out once for each move.
pub data Scene { game: Game, nests: List<Nest> }

pub fn Scene.new(game: Game) -> Scene { Scene { game, nests: place_nests(game.diary) } }

// `elapsed` is the seconds since the last move, and `clock` only keeps things stirring.
pub fn Scene.paint(self, brush: Brush, elapsed: F64, clock: F64) {
  light = @light(elapsed)
  paint_backdrop(brush, light, clock)
  for nest in @nests { ground.paint_nest(brush, light, nest, 1.0) }
  march = if @game.phase == :launching { ease(elapsed, 0.0, 0.6) } else { 1.0 }
  for colony in Colony.all {
    ground.paint_home(brush, light, colony, @game.neighbor(colony).scouts, march, clock)
  }

  for gull in 0..@game.gulls() {
    perch = perch_spot(gull, @game.gulls(), brush.width)
    brush.at(perch, 1.0, 0.0, () => paint_gull(brush, light, none))
  }

  sky.paint_rain(brush, light, clock)
}

fn Scene.light(self, elapsed: F64) -> Light {
  match @game.phase {
    :scouting => night.toward(dawn, ease(elapsed, 0.0, 0.7))
    :launching => dawn
    :evening | :over => {
      is_fine = @game.diary[@game.today].flight.sky.weather == :fine
      dawn.toward(if is_fine { sunshine } else { downpour }, ease(elapsed, 0.5, 1.7))
    }
  }
}

fn paint_backdrop(brush: Brush, light: Light, clock: F64) {
  sky.paint_sky(brush, light, clock)
  street.paint_houses(brush, light)
  sky.paint_mist(brush, light)
  street.paint_hedge(brush, light)
  street.paint_fence(brush, light)
  street.paint_lawn(brush, light)
  ground.paint_sites(brush, light)
  street.paint_pavement(brush, light)
}
