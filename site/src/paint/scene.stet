// Paints the garden, from back to front.
import ../colonies { Colony }
import ../game { Game }
import ../garden { Nest }
import ../geometry { ease }
import ../grounds { Layout }
import ../stage { sign_top }
import ../swarm { Swarm }
import ./brush { Brush }
import ./flyers { paint_flyer, paint_gulls }
import ./light { Light, dawn, downpour, night, sunset, sunshine }
import ./map { paint_map }
import ./mounds
import ./plots
import ./sky
import ./street

// All that a frame needs to know about the game, which is worked out once for each move.
pub data Scene { game: Game, nests: List<Nest>, swarm: Swarm }

// `elapsed` is the seconds since the last move, and `clock` only keeps things stirring.
pub fn Scene.paint(self, brush: Brush, elapsed: F64, clock: F64) {
  if @game.phase == :over {
    paint_map(brush, @game, @nests, elapsed)
  } else {
    @paint_garden(brush, elapsed, clock)
  }
}

fn Scene.paint_garden(self, brush: Brush, elapsed: F64, clock: F64) {
  light = @light(elapsed)
  paint_backdrop(brush, light, @game.layout, clock)
  for nest in @nests.sorted_by(nest => nest.site) {
    mounds.paint_nest(brush, light, @game.layout, nest, @growth(nest, elapsed))
  }

  march = @march(elapsed)
  for colony in Colony.all {
    mounds.paint_home(brush, light, colony, @game.neighbor(colony).scouts, march, clock)
  }

  for flyer in @swarm.flyers { paint_flyer(brush, flyer, elapsed) }
  paint_gulls(brush, light, @swarm, elapsed)
  sky.paint_rain(brush, light, clock)
}

// A nest that's founded today springs up when its queen lands.
fn Scene.growth(self, nest: Nest, elapsed: F64) -> F64 {
  queen = @swarm.flyers.first_where(flyer => flyer.fate == :settled(nest.site)) else return 1.0
  ease(elapsed, queen.ends_at - 0.1, queen.ends_at + 0.3)
}

// The scouts come out when they're sent, and go back in as the queens leave.
fn Scene.march(self, elapsed: F64) -> F64 {
  part = ease(elapsed, 0.0, 0.6)
  if @game.phase == :launching { part } else { 1.0 - part }
}

fn Scene.light(self, elapsed: F64) -> Light {
  match @game.phase {
    :scouting => night.toward(dawn, ease(elapsed, 0.0, 0.7))
    :launching => dawn
    :evening | :over => {
      is_fine = @game.diary[@game.today].flight.sky.weather == :fine
      daylight = sunshine.toward(sunset, ease(elapsed, @swarm.seconds() - 3.0, @swarm.seconds()))
      dawn.toward(if is_fine { daylight } else { downpour }, ease(elapsed, 0.5, 1.7))
    }
  }
}

fn paint_backdrop(brush: Brush, light: Light, layout: Layout, clock: F64) {
  sky.paint_sky(brush, light, clock)
  street.paint_houses(brush, light)
  sky.paint_mist(brush, light)
  street.paint_hedge(brush, light)
  street.paint_fence(brush, light)
  street.paint_lawn(brush, light)
  street.paint_pavement(brush, light)
  if layout.has_grounds {
    plots.paint_flowerbed(brush, light)
    plots.paint_patio(brush, light)
    plots.paint_signs(brush, sign_top, 17.0)
  }

  mounds.paint_sites(brush, light, layout)
}
