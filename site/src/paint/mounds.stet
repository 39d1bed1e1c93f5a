// The colonies' homes with their scouts, and the sites with their new nests.
import math { pi, tau }
import ../colonies { Colony, site_count }
import ../garden { Nest }
import ../geometry { Point }
import ../grounds { Layout }
import ../stage { home_spot, site_spot }
import ./brush { Brush }
import ./creatures { paint_ant }
import ./light { Light }

pub fn paint_sites(brush: Brush, light: Light, layout: Layout) {
  (rim, soil) = (light.on(0xb9b36e), light.on(0x8a6b45))
  for site in 0..site_count {
    spot = site_spot(site, layout, brush.width)
    brush.oval(rim, spot.x, spot.y + 0.5, 15.0, 6.5)
    brush.oval(soil, spot.x, spot.y, 12.0, 4.6)
  }
}

// `growth` runs from 0 to 1, as the mound is dug and its flag goes up.
pub fn paint_nest(brush: Brush, light: Light, layout: Layout, nest: Nest, growth: F64) {
  brush.at(site_spot(nest.site, layout, brush.width), growth, 0.0, () => {
    paint_mound(brush, light)
    brush.line("#3b2a1e", 1.5, [(0.0, -8.0), (0.0, -31.0)])
    flag = [(0.0, -31.0), (21.0, -23.5), (0.0, -16.0), (0.0, -31.0)]
    brush.shape(nest.colony.color, flag)
    brush.line("#3b2a1e", 1.0, flag)
  })
}

fn paint_mound(brush: Brush, light: Light) {
  brush.oval(light.on(0xa87a48), 0.0, 0.0, 14.0, 5.0)
  brush.shape(light.on(0xc4955a), [
    (-13.0, 0.0), (-4.5, -9.0), (4.5, -9.0), (13.0, 0.0), (0.0, 3.0),
  ])
  brush.oval(light.on(0x3b2a1e), 0.0, -8.6, 3.8, 1.6)
}

// `march` is how far the scouts have come out, from 0 to 1. They circle their own front door.
pub fn paint_home(brush: Brush, light: Light, colony: Colony, scouts: Int, march: F64, clock: F64) {
  home = home_spot(colony, brush.width)
  brush.at(home + Point { y: 5.0 }, 1.4, 0.0, () => paint_mound(brush, light))
  reach = min(brush.width / 12.0 - 14.0, 54.0)
  for scout in 0..scouts {
    angle = 0.7 * clock + F64(colony.seat()) + tau * F64(scout) / F64(scouts)
    spot = home + Point { x: reach * angle.cos(), y: 23.0 * angle.sin() } * march
    heading = (23.0 * angle.cos()).atan2(-reach * angle.sin())
    brush.at(spot, 1.6 * march, heading, () => {
      paint_ant(brush, colony.color, (4.0 * pi * clock + F64(scout)).sin())
    })
  }
}
