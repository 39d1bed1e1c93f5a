// Where the nest sites are, and which of them each settled queen takes. Positions are fractions of
// the lawn, whose bottom edge is the pavement.
import ./colonies { Colony, colony_count, site_count }
import ./game { Entry }
import ./geometry { Point, scatter }

const columns = 8
const rows = site_count / columns

pub data Nest { site: Int, colony: Colony, day: Int }

// Sites are numbered from the back of the lawn, and shaken out of their rows a little.
pub fn site_position(site: Int) -> Point {
  (row, column) = (site / columns, site % columns)
  stagger = if row % 2 == 0 { 0.1 } else { 0.55 }
  Point {
    x: (F64(column) + stagger + 0.35 * scatter(site, 1)) / F64(columns),
    y: (F64(row) + 0.3 + 0.4 * scatter(site, 2)) / F64(rows),
  }
}

pub fn home_position(colony: Colony) -> Point {
  Point { x: (F64(colony.seat()) + 0.5) / F64(colony_count), y: 1.0 }
}

// The colonies take turns to claim the free site that's nearest home. Every site is worth the same.
pub fn place_nests(diary: [Entry]) -> List<Nest> {
  claim have_own_sites(result)
  claim every colony: Colony { nests_of(colony, result) == settled_by(colony, diary) }

  var lawn = Lawn { free: List.filled_by(site_count, site => site), nests: [] }
  for day, entry in diary {
    invariant every colony: Colony {
      nests_of(colony, lawn.nests) == settled_by(colony, diary[..day])
    }

    settled = entry.flight.settled
    for turn in 0..(settled.max() else 0) {
      invariant every colony: Colony {
        nests_of(colony, lawn.nests)
          == settled_by(colony, diary[..day]) + min(turn, settled[colony.seat()])
      }

      lawn.take_turns(settled, turn, day)
    }
  }

  lawn.nests
}

spec fn have_own_sites(nests: [Nest]) -> Bool {
  every i, nest in nests {
    0 <= nest.site < site_count and every earlier in 0..i { nests[earlier].site != nest.site }
  }
}

spec fn nests_of(colony: Colony, nests: [Nest]) -> Int {
  nests.count(nest => nest.colony == colony)
}

spec fn settled_by(colony: Colony, diary: [Entry]) -> Int {
  diary.sum(entry => entry.flight.settled[colony.seat()])
}

type Lawn { free: List<Int>, nests: List<Nest> }
  claim have_own_sites(@nests)
  claim every site in @free {
    0 <= site < site_count and every nest in @nests { nest.site != site }
  }

// Gives a site to each colony that has more than `turn` queens to settle.
fn Lawn.take_turns(edit self, settled: [Size], turn: Int, day: Int) {
  claim every colony: Colony {
    nests_of(colony, @nests)
      == nests_of(colony, old @nests) + if settled[colony.seat()] > turn { 1 } else { 0 }
  }

  for seat, colony in Colony.all {
    invariant every other: Colony {
      nests_of(other, @nests)
        == nests_of(other, old @nests)
          + if other.seat() < seat and settled[other.seat()] > turn { 1 } else { 0 }
    }

    if settled[seat] > turn { @settle(colony, day) }
  }
}

fn Lawn.settle(edit self, colony: Colony, day: Int) {
  site = @free.min_by(it => distance(it, colony)) else panic("more nests than sites")
  @free.retain(it => it != site)
  @nests.push(Nest { site, colony, day })
}

// The lawn is wider than it's deep, so a step across counts for more.
fn distance(site: Int, colony: Colony) -> Int {
  gap = site_position(site) - home_position(colony)
  ((4.0 * gap.x).hypot(gap.y) * 1000.0).to_int_clamped()
}
