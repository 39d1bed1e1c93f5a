// The sky and its weather. `clock` is in seconds, and only keeps things drifting.
import browser
import ../geometry { Point, mix, scatter }
import ../stage { lawn_top }
import ./brush { Brush, height }
import ./light { Light, rgb }

pub fn paint_sky(brush: Brush, light: Light, clock: F64) {
  brush.band(0.0, lawn_top, light.zenith.css(), light.horizon.css())

  sun = Point { x: brush.width * 0.8, y: mix(180.0, 80.0, light.sun_height) }
  sunlight = rgb(0xfff4c8)
  brush.glow(sunlight.css(0.8 * light.sun + 0.45 * light.mist), sunlight.css(0.0), sun, 230.0)
  brush.dot(sunlight.css(light.sun), sun.x, sun.y, 34.0)

  for i in 0..12 {
    // The first four are always there, and the rest gather as the sun goes.
    opacity = if i < 4 { 0.75 } else { 0.3 * light.mist + 0.8 * light.rain }
    drift = scatter(i, 3) + clock * mix(0.002, 0.006, scatter(i, 4))
    center = Point {
      x: drift.floor_mod(1.0) * (brush.width + 500.0) - 250.0,
      y: mix(50.0, 190.0, scatter(i, 5)),
    }

    size = mix(0.7, 1.3, scatter(i, 6)) + 0.7 * light.rain
    brush.at(center, size, 0.0, () => paint_cloud(brush, light.cloud.css(opacity)))
  }
}

// The puffs are one path, so that they don't show through each other.
fn paint_cloud(brush: Brush, color: Str) {
  brush.pen.begin_path()
  brush.pen.round_rect(-92.0, -8.0, 184.0, 26.0, 13.0)
  brush.pen.round_rect(-64.0, -28.0, 62.0, 46.0, 23.0)
  brush.pen.round_rect(-26.0, -46.0, 64.0, 64.0, 32.0)
  brush.pen.round_rect(20.0, -24.0, 48.0, 42.0, 21.0)
  brush.pen.fill_style = color
  brush.pen.fill()
}

pub fn paint_mist(brush: Brush, light: Light) {
  haze = light.horizon
  brush.band(170.0, lawn_top, haze.css(0.0), haze.css(0.12 + 0.36 * light.mist))
}

pub fn paint_rain(brush: Brush, light: Light, clock: F64) {
  if light.rain == 0.0 { return }
  color = rgb(0xdfeaf7).css(0.45 * light.rain)
  for i in 0..130 {
    y = (scatter(i, 7) + clock * mix(1.1, 1.7, scatter(i, 8))).floor_mod(1.0) * height
    x = scatter(i, 9) * (brush.width + 120.0) - y * 0.2
    brush.line(color, 1.4, [(x, y), (x + 4.0, y - 20.0)])
  }
}
