// Where the nest sites are, and which of them each settled queen takes. Positions are fractions of
// the lawn, whose bottom edge is the pavement.
import ./colonies { Colony, colony_count, site_count }
import ./game { Entry }
import ./geometry { Point, scatter }

const columns = 8
const rows = site_count / columns

pub data Nest { site: Int, colony: Colony, day: Int }

// Sites are numbered from the back of the lawn, and shaken out of their rows a little.
pub fn site_position(site: Int) -> Point {
  (row, column) = (site / columns, site % columns)
  stagger = if row % 2 == 0 { 0.1 } else { 0.55 }
  Point {
    x: (F64(column) + stagger + 0.35 * scatter(site, 1)) / F64(columns),
    y: (F64(row) + 0.3 + 0.4 * scatter(site, 2)) / F64(rows),
  }
}

pub fn home_position(colony: Colony) -> Point {
  Point { x: (F64(colony.seat()) + 0.5) / F64(colony_count), y: 1.0 }
}

// The colonies take turns to claim the free site that's nearest home. Every site is worth the same.
pub fn place_nests(diary: [Entry]) -> List<Nest> {
  var free = List.filled_by(site_count, site => site), nests = List<Nest>()
  for day, entry in diary {
    settled = entry.flight.settled
    for turn in 0..(settled.max() else 0) {
      for colony in Colony.all.filter(it => settled[it.seat()] > turn) {
        site = free.min_by(it => distance(it, colony)) else panic("more nests than sites")
        free.retain(it => it != site)
        nests.push(Nest { site, colony, day })
      }
    }
  }

  nests
}

// The lawn is wider than it's deep, so a step across counts for more.
fn distance(site: Int, colony: Colony) -> Int {
  gap = site_position(site) - home_position(colony)
  ((4.0 * gap.x).hypot(gap.y) * 1000.0).to_int_clamped()
}
