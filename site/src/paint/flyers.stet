// The queens and the gulls, at one moment of a flight.
import browser
import ../geometry { Point, ease, scatter }
import ../stage { fence_top, perch_spot }
import ../swarm { Flyer, Swarm }
import ../week { queens_per_gull }
import ./brush { Brush }
import ./creatures { paint_gull, paint_queen }
import ./light { Light, rgb }

// Which way something is heading is found by looking this many seconds back.
const glance = 0.04

pub fn paint_flyer(brush: Brush, flyer: Flyer, now: F64) {
  if now < flyer.takes_off_at() { return }
  spot = flyer.position(min(now, flyer.ends_at), brush.width)
  if now < flyer.ends_at {
    motion = spot - flyer.position(now - glance, brush.width)
    spread = 0.9 + 0.45 * (45.0 * now + F64(flyer.number)).sin()
    brush.at(
      spot,
      1.35,
      motion.y.atan2(motion.x),
      () => paint_queen(brush, flyer.colony.color, spread),
    )
    return
  }

  match flyer.fate {
    :eaten(_) => paint_shed_wings(brush, spot, now - flyer.ends_at)
    :stranded => {
      brush.at(
        spot,
        1.0,
        6.0 * scatter(flyer.number, 40),
        () => paint_queen(brush, "#8d8780", 0.45),
      )
    }
    :settled(_) => return
  }
}

// All that a gull leaves is a pair of wings, which flutter down.
fn paint_shed_wings(brush: Brush, spot: Point, age: F64) {
  if age > 1.4 { return }
  color = rgb(0xffffff).css(1.0 - ease(age, 0.4, 1.4))
  for side in [-1.0, 1.0] {
    brush.oval(
      color,
      spot.x + side * 22.0 * age,
      spot.y + 40.0 * age,
      9.0,
      3.0,
      tilt: side * 5.0 * age,
    )
  }
}

pub fn paint_gulls(brush: Brush, light: Light, swarm: Swarm, now: F64) {
  for gull in 0..swarm.gulls {
    perch = perch_spot(gull, swarm.gulls, brush.width)
    paint_meals(brush, perch.x, swarm.prey(gull).filter(flyer => flyer.ends_at <= now))
    spot = swarm.gull_position(gull, now, brush.width) else {
      brush.at(perch, 1.0, 0.0, () => paint_gull(brush, light, none))
      continue
    }

    motion = spot - (swarm.gull_position(gull, now - glance, brush.width) else perch)
    pitch = 0.6 * motion.y.atan2(motion.x.abs() + 2.0)
    facing = if motion.x < 0.0 { -1.0 } else { 1.0 }
    brush.at(spot, 1.1, pitch * facing, () => {
      brush.pen.scale(facing, 1.0)
      paint_gull(brush, light, (11.0 * now + F64(gull)).sin())
    })
  }
}

// Under each perch is a spot for each queen that its gull can eat, which fills with her color.
fn paint_meals(brush: Brush, x: F64, eaten: [Flyer]) {
  y = fence_top + 17.0
  brush.line("#3b2a1e", 17.0, [(x - 14.0, y), (x + 14.0, y)])
  for i in 0..queens_per_gull {
    color = if eaten.get(i) is some(flyer) { flyer.colony.color } else { "#6e5a48" }
    brush.dot(color, x + 14.0 * F64(i - 1), y, 5.2)
  }
}
