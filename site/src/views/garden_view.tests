// Reads the canvas back, a pixel at a time.
import math { tau }
import test_tabs { BrowserTab, TestColor, css, wait }
import ../colonies { Colony }
import ../driver { open_game, step }
import ../geometry { Point }
import ../grounds { Ground }
import ../positions { Progress, before_second_swarm, opening, position, week_306 }
import ../stage {
  fence_top, ground_edges, home_spot, map_spot, pavement_top, perch_spot, site_spot,
}

with test_tabs

// `scale` is the screen's pixels to each of the picture's units.
data Picture { tab: BrowserTab, width: F64, scale: F64 }

// With less motion, the picture holds still.
fn picture_of(tab: BrowserTab) -> Picture {
  tab.set_reduced_motion(true)
  wait(1s)
  box = tab.bounding_box(css("canvas"))
  Picture { tab, width: box.width * 600.0 / box.height, scale: box.height / 600.0 }
}

fn look(progress: Progress) -> Picture { picture_of(open_game(week_306(progress))) }

fn Picture.color(self, spot: Point) -> TestColor {
  @tab.color_at(css("canvas"), spot.x * @scale, spot.y * @scale)
}

fn Picture.colony_at(self, spot: Point) -> Colony? {
  color = @color(spot)
  Colony.all.first_where(it => it.color == "#{color.r.hex(2)}{color.g.hex(2)}{color.b.hex(2)}")
}

// How many of the spots are in each colony's color.
fn Picture.census(self, spots: [Point]) -> List<Int> {
  found = spots.filter_map(spot => @colony_at(spot))
  Colony.all.map(colony => found.count(it => it == colony))
}

fn Picture.flags(self) -> List<Int> {
  @census(
    List.filled_by(40, site => site_spot(site, :one_lawn, @width) + Point { x: 6.0, y: -23.5 })
  )
}

fn Picture.markers(self) -> List<Int> {
  @census(List.filled_by(40, site => map_spot(site, :one_lawn, @width) + Point { y: 12.5 }))
}

fn Picture.crowned(self) -> List<Colony> {
  Colony.all.filter(colony => {
    color = @color(home_spot(colony, @width) + Point { x: 6.0, y: -19.0 })
    color.r == 0xff and color.g == 0xd9 and color.b == 0x5e
  })
}

test "the map has a marker for each nest, and crowns the winners" {
  set_time_limit(120s)
  picture = look(:finished)
  expect picture.markers() == [8, 7, 8, 4, 8, 5]
  expect picture.crowned() == [:you, :compost, :drain]
}

test "the lawn has a flag for each nest, but not until its queen has landed" {
  set_time_limit(120s)
  expect look(:wednesday_evening).flags() == [8, 7, 8, 4, 8, 5]

  picture = look(:wednesday_scouted)
  picture.tab.set_reduced_motion(false)
  picture.tab.click("Stay home today")
  wait(4s)
  expect picture.flags() == [0, 0, 0, 0, 0, 0]
}

test "Monday's flags stay up through Tuesday's flight, and the map has both days' nests" {
  set_time_limit(120s)
  picture = picture_of(open_game(before_second_swarm()))
  expect picture.flags() == [3, 5, 7, 4, 5, 0]

  picture.tab.set_reduced_motion(false)
  picture.tab.click("All")
  picture.tab.click("Launch 7 queens")
  wait(3s)
  expect picture.flags() == [3, 5, 7, 4, 5, 0]

  picture.tab.click("Skip ahead")
  step(picture.tab, "See the map")
  expect picture_of(picture.tab).markers() == [7, 6, 8, 7, 7, 5]
}

fn Picture.meals(self) -> List<Int> {
  @census(List.filled_by(15, i => Point {
    x: perch_spot(i / 3, 5, @width).x + 14.0 * F64(i % 3 - 1),
    y: fence_top + 17.0,
  }))
}

test "the spots under the gulls show whose queens they've eaten so far" {
  set_time_limit(120s)
  expect look(:wednesday_evening).meals() == [3, 2, 4, 1, 3, 2]

  // After three and three-quarter seconds, each of the five gulls has made its first catch.
  picture = look(:wednesday_scouted)
  picture.tab.set_reduced_motion(false)
  picture.tab.click("All")
  picture.tab.click("Launch 12 queens")
  wait(3800ms)
  expect picture.meals() == [1, 1, 1, 1, 1, 0]
}

test "each colony's scouts are on its slab" {
  set_time_limit(120s)
  picture = look(:wednesday_scouted)
  scouts = Colony.all.map(colony => {
    // This walks round the scouts' path, and counts the times that it steps onto their color.
    is_on_scout = List.filled_by(40, i => {
      angle = tau * F64(i) / 40.0
      offset = Point { x: 55.0 * angle.cos(), y: 24.0 * angle.sin() }
      picture.colony_at(home_spot(colony, picture.width) + offset) == colony
    })

    List.filled_by(40, i => is_on_scout[i] and not is_on_scout[(i + 1) % 40]).count(it => it)
  })

  expect scouts == [2, 2, 1, 2, 1, 2]
}

// Monday is wet in week 306, and its Wednesday is fine.
test "the sky shows the weather in the evening, and never gives it away in the morning" {
  set_time_limit(120s)
  corner = Point { x: 30.0, y: 590.0 }
  wet_morning = picture_of(open_game(position(306, :by_seat, moves: [:scout(0)])))
  sky = Point { x: wet_morning.width * 0.5, y: 120.0 }
  morning_colors = (wet_morning.color(sky), wet_morning.color(corner))
  fine_morning = look(:wednesday_scouted)
  expect (fine_morning.color(sky), fine_morning.color(corner)) == morning_colors
  expect look(:monday_evening).color(corner).r < 150 < look(:wednesday_evening).color(corner).r
}

// A census of the spots that lie between each ground's edges.
fn Picture.census_by_ground(self, spots: [Point]) -> List<List<Int>> {
  Ground.all.map(ground => {
    (left, right) = ground_edges(ground, @width)
    @census(spots.filter(spot => left + 10.0 < spot.x < right - 10.0))
  })
}

test "each flag stands on the ground that its queen flew to" {
  set_time_limit(120s)
  picture = picture_of(open_game(position(4242, :grounds, moves: opening)))
  flags = List.filled_by(
    40,
    site => site_spot(site, :three_grounds, picture.width) + Point { x: 6.0, y: -23.5 },
  )
  expect picture.census_by_ground(flags)
    == [[0, 0, 0, 3, 6, 0], [9, 0, 0, 0, 0, 0], [0, 4, 4, 0, 0, 0]]
}

test "the map has each ground's nests, and crowns the most points" {
  set_time_limit(120s)
  picture = picture_of(open_game(position(2232, :grounds, quiet_days: 7)))
  markers =
    List.filled_by(40, site => map_spot(site, :three_grounds, picture.width) + Point { y: 12.5 })
  expect picture.census(markers) == [0, 5, 4, 4, 6, 3]
  expect picture.census_by_ground(markers).map(it => it.sum()) == [3, 12, 7]
  expect picture.crowned() == [:kerb]
}

test "each ground has a color of its own, in the garden and on the map" {
  set_time_limit(120s)
  picture = picture_of(open_game(position(2232, :grounds, quiet_days: each(0, 7))))
  colors = Ground.all.map(ground => {
    picture.color(Point { x: ground_edges(ground, picture.width).0 + 5.0, y: 505.0 })
  })

  for i, color in colors {
    for other in colors[..i] {
      expect (Int(color.r) - other.r).abs() + (Int(color.g) - other.g).abs() > 30
    }
  }
}

// The heights at which there's any of a sign's board, down the middle of its ground.
fn Picture.sign_heights(self, ground: Ground) -> List<F64> {
  (left, right) = ground_edges(ground, @width)
  List.filled_by(128, i => fence_top + 26.0 + 2.0 * F64(i)).filter(y => {
    color = @color(Point { x: (left + right) / 2.0, y })
    color.r == 0x3b and color.g == 0x2a and color.b == 0x1e
  })
}

// Scouts and stranded queens keep to the pavement. Only x depends on the window's shape.
test "each sign is above its ground, and clear of the meals, flags, sites and pavement" {
  set_time_limit(120s)
  tab = open_game(position(4242, :grounds, moves: opening[..1]))
  tab.resize(1280, 800)
  picture = picture_of(tab)
  sites = List.filled_by(40, site => site_spot(site, :three_grounds, picture.width))
  (meals_bottom, flag_height, site_depth) = (fence_top + 25.5, 31.5, 7.0)
  expect sites.all(site => site.y + site_depth < pavement_top)

  heights = picture.sign_heights(each(Ground.all))
  expect heights.size >= 4 and heights[0] > meals_bottom + 2.0
  expect sites.all(site => heights[heights.size - 1] + 2.0 < site.y - flag_height)
}
