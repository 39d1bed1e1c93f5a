// The final map: the garden from above, with a line from each colony to each of its new nests.
import browser
import math { tau }
import ../colonies { Colony, colony_count, site_count }
import ../game { Game }
import ../garden { Nest }
import ../geometry { Point, ease, mix, scatter }
import ../grounds { Layout }
import ../stage { ground_edges, home_spot, map_spot, pavement_top }
import ../standings { winners }
import ./brush { Brush, height }
import ./plots { paint_bricks, paint_signs }

const ink = "#4a3524"
const paper = "#f3e7c9"

pub fn paint_map(brush: Brush, game: Game, nests: [Nest], elapsed: F64) {
  (layout, crowned) = (game.layout, winners(game))
  paint_paper(brush, nests.size)
  if layout.has_grounds { paint_grounds(brush) }

  // Full-size washes would hide the grounds.
  reach = if layout.has_grounds { 0.55 } else { 1.0 }
  for colony in Colony.all {
    paint_territory(
      brush,
      layout,
      colony,
      nests.filter(nest => nest.colony == colony),
      reach * ease(elapsed, 0.5, 1.4),
    )
  }

  for nest in nests { paint_route(brush, layout, nest, ease(elapsed, 0.0, 1.0)) }
  for site in 0..site_count { paint_empty_site(brush, map_spot(site, layout, brush.width)) }
  if layout.has_grounds { paint_signs(brush, 78.0, 24.0) }
  for i, nest in nests {
    appears_at = 0.5 + 0.015 * F64(i)
    size = ease(elapsed, appears_at, appears_at + 0.3)
    brush.at(map_spot(nest.site, layout, brush.width), size, 0.0, () => {
      paint_marker(brush, nest.colony, nest.colony.title[..1])
    })
  }

  for colony in Colony.all {
    brush.at(home_spot(colony, brush.width) + Point { y: 8.0 }, 1.35, 0.0, () => {
      paint_marker(brush, colony, "{game.tally(colony).points}")
      if crowned.has(colony) { paint_crown(brush) }
    })
  }
}

fn paint_paper(brush: Brush, nest_count: Int) {
  brush.band(0.0, height, paper, "#ead9b0")
  brush.write(ink, "The New Nests", "italic 700 32px", Point { x: brush.width / 2.0, y: 32.0 })
  brush.write(ink, "{nest_count} of {site_count} sites settled", "italic 17px", Point {
    x: brush.width / 2.0,
    y: 60.0,
  })

  brush.box("#e2e0b0", 0.0, 92.0, brush.width, pavement_top - 92.0)
  for i in 0..70 {
    x = F64(i) / 69.0 * brush.width
    brush.dot(
      if i % 2 == 0 { "#9fae7c" } else { "#b2bd8a" },
      x,
      90.0,
      mix(9.0, 15.0, scatter(i, 50)),
    )
    (tuft_x, y) = (scatter(i, 51) * brush.width, mix(120.0, pavement_top - 6.0, scatter(i, 52)))
    brush.line("#b2bd8a", 1.2, [(tuft_x - 3.0, y - 6.0), (tuft_x, y), (tuft_x + 3.0, y - 7.0)])
  }

  brush.line(ink, 1.5, [(0.0, pavement_top), (brush.width, pavement_top)])
  for i in 1..colony_count {
    x = F64(i) / F64(colony_count) * brush.width
    brush.line(ink, 1.0, [(x, pavement_top), (x, height)])
  }
}

fn paint_grounds(brush: Brush) {
  (left, right) = ground_edges(:flowerbed, brush.width)
  top = 100.0
  brush.box("#c9ae88", left, top, right - left, pavement_top - top)
  for i in 0..60 {
    x = mix(left + 10.0, right - 10.0, scatter(i, 53))
    y = mix(top + 10.0, pavement_top - 10.0, scatter(i, 54))
    brush.dot(if i % 2 == 0 { "#fbf3df" } else { "#d98a94" }, x, y, 4.0)
    brush.dot("#a8823c", x, y, 1.4)
  }

  paint_bricks(brush, top, "#cf9f84", "#ecc7ad")
  for x in [left, right] { brush.line(ink, 2.0, [(x, top), (x, pavement_top)]) }
  brush.line(ink, 1.5, [(left, pavement_top), (brush.width, pavement_top)])
}

// A wash of color round a colony's nests. It's one path, so that it's even where they overlap.
fn paint_territory(brush: Brush, layout: Layout, colony: Colony, nests: [Nest], spread: F64) {
  brush.pen.begin_path()
  for nest in nests {
    spot = map_spot(nest.site, layout, brush.width)
    brush.pen.move_to(spot.x, spot.y)
    brush.pen.ellipse(spot.x, spot.y, 0.062 * brush.width * spread, 46.0 * spread, 0, 0, tau)
  }

  brush.pen.fill_style = "{colony.color}66"
  brush.pen.fill()
}

fn paint_route(brush: Brush, layout: Layout, nest: Nest, progress: F64) {
  home = home_spot(nest.colony, brush.width)
  end = home.toward(map_spot(nest.site, layout, brush.width), progress)
  brush.pen.begin_path()
  brush.pen.move_to(home.x, home.y)
  brush.pen.quadratic_curve_to(home.x, mix(home.y, end.y, 0.7), end.x, end.y)
  brush.pen.set_line_dash([1.0, 6.0])
  brush.pen.stroke_style = "{ink}99"
  brush.pen.line_width = 1.8
  brush.pen.stroke()
  brush.pen.set_line_dash(List<F64>())
}

fn paint_empty_site(brush: Brush, spot: Point) {
  brush.dot("#a79a74", spot.x, spot.y, 8.0)
  brush.dot(paper, spot.x, spot.y, 6.5)
}

// A letter as well as a color, for those who can't tell the colors apart.
fn paint_marker(brush: Brush, colony: Colony, label: Str) {
  brush.dot(ink, 0.0, 0.0, 18.0)
  brush.dot(colony.color, 0.0, 0.0, 16.0)
  brush.write(ink, label, "700 18px", Point { y: 1.0 })
}

fn paint_crown(brush: Brush) {
  outline = [
    (-11.0, -16.0), (-14.0, -31.0), (-6.0, -25.0), (0.0, -34.0), (6.0, -25.0), (14.0, -31.0),
    (11.0, -16.0), (-11.0, -16.0),
  ]

  brush.shape("#ffd95e", outline)
  brush.line(ink, 1.5, outline)
}
