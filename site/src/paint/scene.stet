// Paints the garden, from back to front.
import ../colonies { site_count }
import ../stage { site_spot }
import ./brush { Brush }
import ./light { dawn }
import ./sky
import ./street

pub fn paint_scene(brush: Brush, clock: F64) {
  sky.paint_sky(brush, dawn, clock)
  street.paint_houses(brush, dawn)
  sky.paint_mist(brush, dawn)
  street.paint_fence(brush, dawn)
  street.paint_lawn(brush, dawn)
  street.paint_pavement(brush, dawn)
  for site in 0..site_count {
    spot = site_spot(site, brush.width)
    brush.oval(dawn.on(0x8a6b45), spot.x, spot.y, 13.0, 5.0)
  }

  sky.paint_rain(brush, dawn, clock)
}
