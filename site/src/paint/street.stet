// The scenery that never moves: the houses, the fence, the lawn and the pavement.
import ../colonies { colony_count }
import ../geometry { Point, mix, scatter }
import ../stage { fence_top, lawn_top, pavement_top }
import ./brush { Brush, height }
import ./light { Light }

const house_width = 150.0
const walls = [0xc98268, 0xe8d3b0, 0xb86f5c, 0xa9bfc2, 0xd9a273]

// How many things of this width it takes to cross the picture.
fn across(brush: Brush, width: F64) -> Int { (brush.width / width).to_int_clamped(0, 1000) + 1 }

pub fn paint_houses(brush: Brush, light: Light) {
  for i in 0..across(brush, house_width) {
    corner = Point { x: F64(i) * house_width - 10.0, y: mix(232.0, 252.0, scatter(i, 10)) }
    if i % 4 == 2 { continue }
    brush.at(corner, 1.0, 0.0, () => paint_house(brush, light, walls[i % walls.size]))
  }

  for i in 0..across(brush, 4.0 * house_width) {
    center = Point { x: (4.0 * F64(i) + 2.5) * house_width - 10.0, y: 250.0 }
    brush.at(center, 1.0, 0.0, () => paint_tree(brush, light))
  }
}

fn paint_house(brush: Brush, light: Light, wall: Int) {
  brush.box(light.on(wall), 0.0, 0.0, house_width, 120.0)
  brush.box(light.on(0xa5634f), 100.0, -50.0, 22.0, 30.0)
  for x in [103.0, 113.0] { brush.box(light.on(0xd08a5c), x, -59.0, 6.0, 9.0) }
  brush.shape(light.on(0x626880), [(-5.0, 2.0), (20.0, -34.0), (130.0, -34.0), (155.0, 2.0)])
  for x in [24.0, 94.0] {
    brush.box(light.on(0xf6f0e2), x, 16.0, 32.0, 36.0)
    for y in [19.0, 35.0] { brush.box(light.on(0x6d86a3), x + 3.0, y, 26.0, 14.0) }
  }
}

fn paint_tree(brush: Brush, light: Light) {
  for i in 0..14 {
    shade = if i < 7 { 0x3f7350 } else { 0x548a58 }
    (x, y) = (mix(-58.0, 58.0, scatter(i, 11)), mix(-40.0, 60.0, scatter(i, 12)))
    brush.dot(light.on(shade), x, y - F64(i), mix(42.0, 24.0, F64(i) / 14.0))
  }
}

// A dark hedge behind the fence makes the gulls stand out.
pub fn paint_hedge(brush: Brush, light: Light) {
  for i in 0..=across(brush, 30.0) {
    leaves = light.on(if i % 2 == 0 { 0x35634a } else { 0x3b6c4e })
    brush.oval(leaves, F64(i) * 30.0, fence_top - 10.0, 30.0, mix(34.0, 44.0, scatter(i, 21)))
  }
}

pub fn paint_fence(brush: Brush, light: Light) {
  brush.box(light.on(0x6e5240), 0.0, fence_top + 6.0, brush.width, lawn_top - fence_top)
  for i in 0..across(brush, 18.0) {
    plank = if scatter(i, 13) < 0.5 { 0xa9825e } else { 0x9c7654 }
    brush.box(light.on(plank), F64(i) * 18.0, fence_top + 3.0, 16.5, lawn_top - fence_top)
  }

  brush.box(light.on(0x86634a), 0.0, fence_top, brush.width, 5.0)
}

pub fn paint_lawn(brush: Brush, light: Light) {
  brush.band(lawn_top, pavement_top, light.on(0x8cba62), light.on(0x5f9c4c))
  for i in 0..across(brush, 26.0) {
    x = (F64(i) + scatter(i, 14)) * 26.0
    radius = mix(8.0, 19.0, scatter(i, 15))
    leaves = light.on(if i % 2 == 0 { 0x4a8350 } else { 0x5d9655 })
    brush.oval(leaves, x, lawn_top - 5.0, 21.0, radius)
    bloom = light.on(if i % 3 == 0 { 0xfff6e0 } else { 0xf2b8c6 })
    brush.dot(bloom, x + 4.0, lawn_top - radius, 2.4)
  }

  blade = light.on(0x548f45)
  for i in 0..70 {
    x = scatter(i, 16) * brush.width
    y = mix(lawn_top + 24.0, pavement_top, scatter(i, 17))
    brush.line(blade, 1.3, [
      (x - 3.0, y - 6.0),
      (x, y),
      (x + 1.0, y - 8.0),
      (x + 1.0, y),
      (x + 5.0, y - 5.0),
    ])
  }
}

// Each colony has a slab of its own.
pub fn paint_pavement(brush: Brush, light: Light) {
  slab = brush.width / F64(colony_count)
  brush.box(light.on(0x8f887c), 0.0, pavement_top, brush.width, height - pavement_top)
  for i in 0..colony_count {
    stone = if i % 2 == 0 { 0xe4dccb } else { 0xdad2c2 }
    brush.box(light.on(stone), F64(i) * slab + 1.5, pavement_top + 5.0, slab - 3.0, 90.0)
  }

  grit = light.on(0xbdb4a2)
  for i in 0..90 {
    brush.dot(
      grit,
      scatter(i, 18) * brush.width,
      mix(pavement_top + 9.0, height, scatter(i, 19)),
      1.0,
    )
  }
}
