// Where the nest sites are, and which of them each settled queen takes. Positions are fractions of
// the garden, whose bottom edge is the pavement.
import ./colonies { Colony, colony_count, site_count }
import ./flight { Flight }
import ./game { Entry }
import ./geometry { Point, scatter }
import ./grounds { Ground, Layout }

pub data Nest { site: Int, colony: Colony, day: Int }

// Sites are numbered from the back of the garden, and shaken out of their rows a little. Where
// there are grounds they stay nearer the middle of their columns, to keep clear of the borders.
pub fn site_position(site: Int, layout: Layout) -> Point {
  (columns, least_stagger, shake) = if layout.has_grounds {
    (10, 0.35, 0.1)
  } else {
    (8, 0.1, 0.35)
  }

  (row, column) = (site / columns, site % columns)
  stagger = if row % 2 == 0 { least_stagger } else { 0.55 }
  Point {
    x: (F64(column) + stagger + shake * scatter(site, 1)) / F64(columns),
    y: (F64(row) + 0.3 + 0.4 * scatter(site, 2)) / F64(site_count / columns),
  }
}

// The grounds lie side by side, and have five, three and two of the ten columns.
pub fn ground_of(site: Int, layout: Layout) -> Ground {
  if not layout.has_grounds or site % 10 < 5 { return :lawn }
  if site % 10 < 8 { :flowerbed } else { :patio }
}

pub fn home_position(colony: Colony) -> Point {
  Point { x: (F64(colony.seat()) + 0.5) / F64(colony_count), y: 1.0 }
}

// The colonies take turns to claim the free site that's nearest home, on the ground that they flew
// to.
pub fn place_nests(diary: [Entry], layout: Layout) -> List<Nest> {
  claim have_own_sites(result)
  claim every colony: Colony { nests_of(colony, result) == settled_by(colony, diary) }

  // Every nest is on the ground that its colony chose on the nest's `day`. It's only tested that
  // this is the day when its queen flew.
  claim every nest in result { is_on_chosen_ground(nest, diary, layout) }

  var garden = Garden { free: List.filled_by(site_count, site => site), nests: [] }
  for day, entry in diary {
    invariant every colony: Colony {
      nests_of(colony, garden.nests) == settled_by(colony, diary[..day])
    }

    invariant every nest in garden.nests { is_on_chosen_ground(nest, diary, layout) }

    settled = entry.flight.settled
    for turn in 0..(settled.max() else 0) {
      invariant every colony: Colony {
        nests_of(colony, garden.nests)
          == settled_by(colony, diary[..day]) + min(turn, settled[colony.seat()])
      }

      invariant every nest in garden.nests { is_on_chosen_ground(nest, diary, layout) }

      garden.take_turns(entry.flight, turn, day, layout)
    }
  }

  garden.nests
}

spec fn have_own_sites(nests: [Nest]) -> Bool {
  every i, nest in nests {
    0 <= nest.site < site_count and every earlier in 0..i { nests[earlier].site != nest.site }
  }
}

spec fn is_on_chosen_ground(nest: Nest, diary: [Entry], layout: Layout) -> Bool {
  0 <= nest.day < diary.size
    and ground_of(nest.site, layout) == diary[nest.day].flight.grounds[nest.colony.seat()]
}

spec fn nests_of(colony: Colony, nests: [Nest]) -> Int {
  nests.count(nest => nest.colony == colony)
}

spec fn settled_by(colony: Colony, diary: [Entry]) -> Int {
  diary.sum(entry => entry.flight.settled[colony.seat()])
}

type Garden { free: List<Int>, nests: List<Nest> }
  claim have_own_sites(@nests)
  claim every site in @free {
    0 <= site < site_count and every nest in @nests { nest.site != site }
  }

// Gives a site to each colony that has more than `turn` queens to settle.
fn Garden.take_turns(edit self, flight: Flight, turn: Int, day: Int, layout: Layout) {
  claim every colony: Colony {
    nests_of(colony, @nests)
      == nests_of(colony, old @nests) + if flight.settled[colony.seat()] > turn { 1 } else { 0 }
  }

  for seat, colony in Colony.all {
    invariant every other: Colony {
      nests_of(other, @nests)
        == nests_of(other, old @nests)
          + if other.seat() < seat and flight.settled[other.seat()] > turn { 1 } else { 0 }
    }

    if flight.settled[seat] > turn { @settle(colony, flight.grounds[seat], day, layout) }
  }
}

fn Garden.settle(edit self, colony: Colony, ground: Ground, day: Int, layout: Layout) {
  choices = @free.filter(it => ground_of(it, layout) == ground)
  site = choices.min_by(it => distance(it, colony, layout)) else panic("more nests than sites")
  @free.retain(it => it != site)
  @nests.push(Nest { site, colony, day })
}

// The garden is wider than it's deep, so a step across counts for more.
fn distance(site: Int, colony: Colony, layout: Layout) -> Int {
  gap = site_position(site, layout) - home_position(colony)
  ((4.0 * gap.x).hypot(gap.y) * 1000.0).to_int_clamped()
}
