// Where things stand in the picture of the garden, which is 600 units high and varies in width.
import ./colonies { Colony }
import ./garden { home_position, site_position }
import ./geometry { Point, mix, scatter }
import ./grounds { Ground, Layout }

pub const fence_top = 318.0
pub const lawn_top = 368.0
pub const pavement_top = 516.0

// The grounds' signs hang between the gulls' meals and the flags of the back row of sites.
pub const sign_top = 346.0

pub fn home_spot(colony: Colony, width: F64) -> Point {
  Point { x: home_position(colony).x * width, y: 560.0 }
}

pub fn site_spot(site: Int, layout: Layout, width: F64) -> Point {
  place = site_position(site, layout)

  // Where there are grounds, the rows stand further forward, to leave room for the signs.
  (behind, ahead) = if layout.has_grounds { (27.0, 3.0) } else { (14.0, 6.0) }
  Point {
    x: mix(0.02, 0.98, place.x) * width,
    y: mix(lawn_top + behind, pavement_top - ahead, place.y),
  }
}

// A ground's left and right edges, in the garden and on the map.
pub fn ground_edges(ground: Ground, width: F64) -> (F64, F64) {
  match ground {
    :lawn => (0.0, 0.5 * width)
    :flowerbed => (0.5 * width, 0.785 * width)
    :patio => (0.785 * width, width)
  }
}

// The gulls stand spaced out along the fence.
pub fn perch_spot(gull: Int, gulls: Int, width: F64) -> Point {
  Point { x: (F64(gull) + 0.3 + 0.4 * scatter(gull, 20)) / F64(gulls) * width, y: fence_top - 22.0 }
}

// Where a site is on the final map, which gives the lawn most of the picture.
pub fn map_spot(site: Int, layout: Layout, width: F64) -> Point {
  place = site_position(site, layout)
  Point { x: mix(0.03, 0.97, place.x) * width, y: mix(112.0, pavement_top - 8.0, place.y) }
}
