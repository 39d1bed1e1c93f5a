// The Flowerbed and the Patio, which are laid over the lawn, and the signs that name the grounds.
import ../geometry { Point, mix, scatter }
import ../grounds { Ground, worth }
import ../stage { ground_edges, lawn_top, pavement_top }
import ./brush { Brush }
import ./light { Light }

const petals = [0xfff6e0, 0xd94f70, 0xf2b8c6]

pub fn paint_flowerbed(brush: Brush, light: Light) {
  (left, right) = ground_edges(:flowerbed, brush.width)
  brush.box(light.on(0xb9a27c), left, lawn_top, right - left, pavement_top - lawn_top)
  brush.box(light.on(0x553a28), left + 3.0, lawn_top, right - left - 6.0, pavement_top - lawn_top)

  // The flowers grow between the rows of sites.
  count = ((right - left) / 24.0).to_int_clamped(1, 1000)
  for i in 0..4 * count {
    x = mix(left + 10.0, right - 10.0, (F64(i % count) + scatter(i, 60)) / F64(count))
    y = lawn_top + 23.0 + 29.5 * F64(i / count) + 4.0 * scatter(i, 61)
    brush.oval(light.on(0x4a8350), x, y + 3.0, 8.0, 3.0)
    brush.dot(light.on(petals[i % petals.size]), x, y - 1.0, 4.2)
    brush.dot(light.on(0xe8b23a), x, y - 1.0, 1.5)
  }
}

pub fn paint_patio(brush: Brush, light: Light) {
  paint_bricks(brush, lawn_top, light.on(0xa9765a), light.on(0xdfa983))
}

// Paves the Patio from `top` down to the pavement.
pub fn paint_bricks(brush: Brush, top: F64, mortar: Str, brick: Str) {
  (left, right) = ground_edges(:patio, brush.width)
  brush.box(brick, left, top, right - left, pavement_top - top)
  rows = ((pavement_top - top) / 18.0).to_int_clamped(1, 1000)
  depth = (pavement_top - top) / F64(rows)
  for row in 0..rows {
    y = top + depth * F64(row)
    brush.box(mortar, left, y, right - left, 1.2)
    for joint in 0..=((right - left) / 48.0).to_int_clamped(0, 1000) {
      brush.box(mortar, left + 48.0 * F64(joint) + 24.0 * F64(row % 2), y, 1.2, depth)
    }
  }
}

// The signs hang from `top`. In a narrow picture their letters shrink, to fit the Patio.
pub fn paint_signs(brush: Brush, top: F64, largest_letters: F64) {
  size = min(largest_letters, brush.width / 42.0)
  y = top + 0.7 * size
  for ground in Ground.all {
    (left, right) = ground_edges(ground, brush.width)
    words = "{ground.title}: {worth(:three_grounds, ground)} points"
    (x, reach) = ((left + right) / 2.0, 0.23 * size * F64(words.size))
    brush.line("#3b2a1e", 1.4 * size, [(x - reach, y), (x + reach, y)])
    brush.write("#f7eeda", words, "700 {size.to_fixed(1)}px", Point { x, y: y + 1.0 })
  }
}
