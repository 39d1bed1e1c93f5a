// Turns a day's flight into a film. There's one flyer for each queen that was launched, and where
// she is depends only on the seconds since the launch, so the film can be skipped at any point.
import math { tau }
import ./colonies { Colony }
import ./flight { Flight }
import ./game { Game }
import ./garden { Nest, place_nests }
import ./geometry { Point, ease, mix, scatter }
import ./grounds { Layout }
import ./stage { home_spot, perch_spot, site_spot }
import ./week { queens_per_gull }

pub type Fate = eaten(gull: Int) | stranded | settled(site: Int)

// `ends_at` is when she meets her fate.
pub data Flyer {
  number: Int,
  colony: Colony,
  fate: Fate,
  ends_at: F64,
  is_wet: Bool,
  layout: Layout,
}

pub data Swarm { flyers: List<Flyer> = [], gulls: Int, layout: Layout }

// A gull passes a waypoint this often, and each of its catches is one of them.
const swoop_time = 1.05

// Today's swarm. Until the evening, that's just the gulls.
pub fn Swarm.new(game: Game) -> Swarm {
  if game.phase != :evening { return Swarm { gulls: game.gulls(), layout: game.layout } }
  new_nests = place_nests(game.diary, game.layout).filter(nest => nest.day == game.today)
  choreograph(game.diary[game.today].flight, game.gulls(), game.layout, new_nests)
}

fn choreograph(flight: Flight, gulls: Int, layout: Layout, new_nests: [Nest]) -> Swarm {
  var swarm = Swarm { gulls, layout }
  for i, colony in mingled(flight.eaten) {
    (gull, catch_number) = (i % gulls, i / gulls)
    swarm.add(colony, :eaten(gull), waypoint_time(gull, 2 + catch_number))
  }

  for i, nest in new_nests {
    swarm.add(nest.colony, :settled(nest.site), mix(6.4, 8.0, F64(i) / F64(new_nests.size)))
  }

  is_wet = flight.sky.weather == :rain
  for i, colony in mingled(flight.stranded) {
    swarm.add(colony, :stranded, (if is_wet { 3.0 } else { 8.0 }) + scatter(i, 30), is_wet: is_wet)
  }

  swarm
}

fn Swarm.add(edit self, colony: Colony, fate: Fate, ends_at: F64, is_wet: Bool = false) {
  @flyers.push(Flyer { number: @flyers.size, colony, fate, ends_at, is_wet, layout: @layout })
}

// Lists each colony as often as its count says, with the colonies taking turns.
fn mingled(counts: [Size]) -> List<Colony> {
  var colonies = List<Colony>()
  for turn in 0..(counts.max() else 0) {
    colonies.append(Colony.all.filter(colony => counts[colony.seat()] > turn))
  }

  colonies
}

// How long the film runs. An empty sky is held for long enough to show the weather.
pub fn Swarm.seconds(self) -> F64 {
  var end = 1.8
  for flyer in @flyers {
    end = max(
      end,
      if flyer.fate is :eaten(gull) { waypoint_time(gull, 6) } else { flyer.ends_at + 0.6 },
    )
  }

  end
}

// How many queens have met each fate so far.
pub data Count { flying: Int, eaten: Int, stranded: Int, settled: Int }

pub fn Swarm.count(self, now: F64) -> Count {
  done = @flyers.filter(flyer => flyer.ends_at <= now)
  Count {
    flying: @flyers.count(flyer => flyer.takes_off_at() <= now < flyer.ends_at),
    eaten: done.count(flyer => flyer.fate is :eaten(_)),
    stranded: done.count(flyer => flyer.fate is :stranded),
    settled: done.count(flyer => flyer.fate is :settled(_)),
  }
}

pub fn Flyer.takes_off_at(self) -> F64 { 0.1 + 1.2 * scatter(@number, 31) }

pub fn Flyer.position(self, now: F64, width: F64) -> Point {
  climb = ease(now, @takes_off_at(), @takes_off_at() + 1.5)
  aloft = home_spot(@colony, width).toward(@circling(now, width), climb)
  landing = match @fate {
    :eaten(_) => return aloft
    :settled(site) => site_spot(site, @layout, width)
    :stranded => @stranded_spot(width)
  }

  aloft.toward(landing, ease(now, @ends_at - 1.3, @ends_at))
}

// The swarm wheels round the middle of the sky. In the rain, nobody gets far above home.
fn Flyer.circling(self, now: F64, width: F64) -> Point {
  angle = tau * scatter(@number, 32) + now * mix(0.7, 1.3, scatter(@number, 33))
  reach = mix(0.2, 1.0, scatter(@number, 34))
  flutter = Point { x: (5.0 * angle).cos(), y: (7.0 * angle).sin() } * 7.0
  (center, across, down) = if @is_wet {
    (Point { x: home_spot(@colony, width).x, y: 350.0 }, 0.08 * width, 80.0)
  } else {
    (Point { x: 0.5 * width, y: 150.0 }, 0.4 * width, 105.0)
  }

  center + Point { x: across * angle.cos(), y: down * angle.sin() } * reach + flutter
}

// A stranded queen comes down on her own colony's slab.
fn Flyer.stranded_spot(self, width: F64) -> Point {
  home_spot(@colony, width) + Point {
    x: mix(-0.065, 0.065, (F64(@number) * 0.618).floor_mod(1.0)) * width,
    y: mix(-28.0, 28.0, scatter(@number, 35)),
  }
}

pub fn Swarm.prey(self, gull: Int) -> List<Flyer> {
  @flyers.filter(flyer => flyer.fate == :eaten(gull))
}

fn waypoint_time(gull: Int, waypoint: Int) -> F64 {
  0.9 + 0.15 * F64(gull) + swoop_time * F64(waypoint)
}

// Where a gull is, or none while it's on the fence. One that has nothing to catch stays there.
pub fn Swarm.gull_position(self, gull: Int, now: F64, width: F64) -> Point? {
  prey = @prey(gull)
  progress = (now - waypoint_time(gull, 0)) / swoop_time
  if prey.is_empty() or not (0.0 < progress < 6.0) { return none }

  perch = perch_spot(gull, @gulls, width)
  var route: List<Point> = [perch, perch, perch + Point { x: 70.0, y: -150.0 }]
  for i in 0..queens_per_gull {
    route.push(
      if prey.get(i) is some(flyer) {
        flyer.position(flyer.ends_at, width)
      } else {
        Point { x: mix(0.2, 0.8, scatter(gull, 36 + i)) * width, y: 90.0 }
      }
    )
  }

  route.extend([perch + Point { x: -110.0, y: -90.0 }, perch, perch])
  leg = progress.floor().to_int_clamped(0, 5)
  curve(route[leg], route[leg + 1], route[leg + 2], route[leg + 3], progress - F64(leg))
}

// A Catmull-Rom curve, which runs from `from` to `to` and joins smoothly onto its neighbors.
fn curve(before: Point, from: Point, to: Point, after: Point, part: F64) -> Point {
  cubic = (from - to) * 3.0 + after - before
  square = before * 2.0 - from * 5.0 + to * 4.0 - after
  from + ((cubic * part + square) * part + to - before) * (0.5 * part)
}
