// Ants and gulls. Each is drawn at the origin, facing right.
import browser
import ./brush { Brush }
import ./light { Light }

const ink = "#2b1c14"

// `stride` swings the legs, and runs from -1 to 1.
pub fn paint_ant(brush: Brush, color: Str, stride: F64) {
  for side in [-1.0, 1.0] {
    swing = 1.8 * stride * side
    brush.line(ink, 0.9, [(3.0, 0.0), (5.0, 4.0 * side), (8.0 + swing, 6.0 * side)])
    brush.line(ink, 0.9, [(2.0, 0.0), (2.0, 4.0 * side), (1.0 - swing, 7.5 * side)])
    brush.line(ink, 0.9, [(1.0, 0.0), (-2.0, 4.5 * side), (-6.0 + swing, 7.5 * side)])
    brush.line(ink, 0.7, [(8.0, 0.0), (11.0, 2.0 * side), (13.0, 4.5 * side)])
  }

  paint_body(brush, color)
}

fn paint_body(brush: Brush, color: Str) {
  brush.dot(ink, 7.0, 0.0, 2.5)
  brush.oval(ink, 2.0, 0.0, 3.6, 2.1)
  brush.oval(ink, -5.5, 0.0, 5.8, 4.1)
  brush.oval(color, -5.5, 0.0, 4.9, 3.2)
}

// `spread` is how far the wings are from lying along her back, in radians.
pub fn paint_queen(brush: Brush, color: Str, spread: F64) {
  for side in [-1.0, 1.0] {
    (x, y) = (3.0 - 8.0 * spread.cos(), 8.0 * spread.sin() * side)
    brush.oval("rgb(255 255 255 / 0.7)", x, y, 8.0, 2.8, tilt: -spread * side)
  }

  paint_body(brush, color)
}

// `flap` runs from -1 to 1, and is none for a gull that's standing.
pub fn paint_gull(brush: Brush, light: Light, flap: F64?) {
  (white, gray, black) = (light.on(0xffffff), light.on(0xaab6c4), light.on(0x30343c))
  orange = light.on(0xf5a623)
  if flap is some(lift) {
    paint_wing(brush, light.on(0x8995a6), black, 0.8 * lift, 8.0)
  } else {
    for x in [-2.0, 4.0] {
      brush.line(orange, 1.8, [(x, 8.0), (x, 22.0), (x + 4.0, 22.0)])
    }
  }

  head = if flap is none { -15.0 } else { -4.0 }
  brush.shape(white, [(-12.0, -6.0), (-32.0, -3.0), (-30.0, 3.0), (-10.0, 8.0)])
  brush.oval(white, 0.0, 0.0, 20.0, 10.5)
  brush.line(white, 12.0, [(10.0, -1.0), (17.0, head)])
  brush.shape(orange, [(22.0, head - 2.5), (35.0, head + 1.5), (22.0, head + 3.0)])
  brush.dot(white, 17.0, head, 7.2)
  brush.dot(black, 19.5, head - 1.5, 1.3)
  if flap is some(lift) {
    paint_wing(brush, gray, black, lift, 0.0)
  } else {
    brush.shape(black, [(-16.0, -7.0), (-37.0, -7.0), (-18.0, 1.0)])
    brush.oval(gray, -7.0, -3.5, 17.0, 6.5, tilt: 0.08)
  }
}

fn paint_wing(brush: Brush, color: Str, tip: Str, lift: F64, x: F64) {
  (elbow, end) = (-6.0 - 22.0 * lift, -6.0 - 44.0 * lift)
  brush.shape(tip, [(x + 6.0, elbow), (x - 22.0, end), (x - 11.0, elbow)])
  brush.shape(color, [
    (x + 8.0, -3.0),
    (x + 7.0, elbow),
    (x - 9.0, (elbow + end) / 2.0),
    (x - 17.0, (elbow + end) / 2.0),
    (x - 12.0, -3.0),
  ])
}
