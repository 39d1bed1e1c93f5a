// How a rival decides. All that it can go on is in its Outlook, which has no weather, no other
// colony's forecast, and nobody's choice of queens or of where they'll fly.
import ./colonies { Colony, Queens, Scouts, colony_count, hand_size }
import ./grounds { Ground, Layout, Sites, is_richer, worth }
import ./week { Gulls, Hint }

// One day, as a colony foresees it.
pub data Prospect { hint: Hint, gulls: Gulls }

// What anyone on the pavement can tell about another colony.
pub data Neighbor { queens: Queens, scouts: Scouts, mark: Ground? = none, bluffs: Size }

pub data Outlook {
  colony: Colony,
  queens: Queens,
  today: Prospect,
  days_ahead: List<Prospect>,
  neighbors: List<Neighbor>,
  layout: Layout,
  free_sites: Sites,
}

// The numbers are points, on the same scale as a forecast's percentage. `haste` is added every day,
// and `herding` for each scout that's believed. `caution` is how many points it takes to go from
// risking a third of the queens to risking them all.
data Temper { haste: Int, herding: Int, caution: Int }

table temper(colony: Colony) -> Temper {
  :kerb          => Temper { haste: 22, herding: 9, caution: 45 }
  :compost       => Temper { haste: -12, herding: 15, caution: 35 }
  :rockery       => Temper { haste: 8, herding: 10, caution: 80 }
  :sundial       => Temper { haste: 32, herding: 5, caution: 30 }
  :drain or :you => Temper { haste: 4, herding: 11, caution: 40 }
}

const points_to_fly = 100

pub fn choose_scouts(outlook: Outlook) -> Scouts {
  claim outlook.colony == :drain or result <= outlook.queens

  if outlook.queens == 0 { return 0 }
  if outlook.colony == :drain and outlook.today.hint.percent_fine < 50 { return 3 }

  // An honest colony sends no more scouts than it has queens to follow them.
  min(outlook.queens, scouts_for(keenness(outlook)))
}

table scouts_for(points: Int) -> Scouts {
  70..    => 3
  50..=69 => 2
  30..=49 => 1
  else    => 0
}

pub fn choose_queens(outlook: Outlook) -> Queens {
  claim result <= outlook.queens
  claim if outlook.days_ahead.is_empty() { result == outlook.queens }

  // A queen that's still at home on Sunday night founds nothing.
  if outlook.days_ahead.is_empty() { return outlook.queens }

  mood = temper(outlook.colony)
  points = keenness(outlook) + mood.haste + believed_scouts(outlook.neighbors, mood.herding)
  if points < points_to_fly { return 0 }
  third = hand_size / 3
  min(outlook.queens, third + 2 * third * (points - points_to_fly) / mood.caution)
}

// How much a colony likes today, before it has seen any scouts. It's choosier while it has days to
// spare, and more so if they look better.
fn keenness(outlook: Outlook) -> Int {
  today = appeal(outlook.today)
  better_days = outlook.days_ahead.count(day => appeal(day) > today)
  today + 30 - 10 * outlook.days_ahead.size - 4 * better_days
}

fn appeal(day: Prospect) -> Int { day.hint.percent_fine - 5 * (day.gulls - 4) }

// Scouts count for less if their colony has few queens left to fly, or has bluffed before.
fn believed_scouts(neighbors: [Neighbor], points_each: Int) -> Int {
  neighbors.sum(neighbor => {
    points_each * neighbor.scouts * (neighbor.queens + hand_size)
      / (2 * hand_size * (1 + neighbor.bluffs))
  })
}

// The ground that a rival's scouts mark, if it sends any.
pub fn choose_mark(outlook: Outlook) -> Ground {
  spec percent = outlook.today.hint.percent_fine
  spec liked = if percent == 90 { Ground.patio } else if percent == 70 { :flowerbed } else { :lawn }
  claim result
    == if outlook.free_sites.on(liked) == 0 { outlook.free_sites.roomiest() } else { liked }

  ground = ground_for(outlook.today.hint)
  if outlook.free_sites.on(ground) > 0 { ground } else { outlook.free_sites.roomiest() }
}

table ground_for(hint: Hint) -> Ground {
  :sunny  => :patio
  :bright => :flowerbed
  else    => :lawn
}

// Where a rival flies its queens. `mark` is none if it sent no scouts.
pub fn choose_ground(outlook: Outlook, mark: Ground?) -> Ground {
  require outlook.neighbors.size < colony_count
  claim if outlook.colony is :kerb | :compost | :sundial and mark is some(ground) {
    result == ground
  }

  claim if outlook.colony is :rockery | :drain or mark is none {
    result == most_promising(outlook, choose_queens(outlook))
  }

  if mark is some(ground) and outlook.colony is not :rockery | :drain { return ground }
  most_promising(outlook, choose_queens(outlook))
}

fn most_promising(outlook: Outlook, queens: Queens) -> Ground {
  require outlook.neighbors.size < colony_count
  claim never panics
  claim terminates
  claim every other: Ground {
    not promises_more(outlook, queens, other, result)
      and (promises_more(outlook, queens, result, other) or not is_richer(other, result))
  }

  // It's never a full ground while another has room.
  claim outlook.free_sites.on(result) > 0 or outlook.free_sites == Sites {}

  lawn = promise(outlook, queens, :lawn)
  flowerbed = promise(outlook, queens, :flowerbed)
  patio = promise(outlook, queens, :patio)
  proof beating_carries_over(lawn, flowerbed, patio)
  if flowerbed.beats(patio) {
    if lawn.beats(flowerbed) { :lawn } else { :flowerbed }
  } else {
    if lawn.beats(patio) { :lawn } else { :patio }
  }
}

// The two fractions are compared by multiplying each by the other's crowd.
spec fn promises_more(outlook: Outlook, queens: Int, ground: Ground, other: Ground) -> Bool {
  (here, there) = (crowd_on(ground, outlook, queens), crowd_on(other, outlook, queens))
  worth(outlook.layout, ground) * min(here, outlook.free_sites.on(ground)) * there
    > worth(outlook.layout, other) * min(there, outlook.free_sites.on(other)) * here
}

spec fn crowd_on(ground: Ground, outlook: Outlook, queens: Int) -> Int {
  marked =
    outlook.neighbors.sum(it => if it.mark == ground { 4 * it.scouts / (1 + it.bluffs) } else { 0 })
  max(1, queens + marked)
}

// So many points among so many queens. It's kept as a fraction, so that a tie is exact.
data Promise { points: Int, queens: Int }

fn Promise.beats(self, other: Promise) -> Bool { @points * other.queens > other.points * @queens }

// Fractions are in one order, so two comparisons find the best of three.
proof fn beating_carries_over(a: Promise, b: Promise, c: Promise) {
  spec a_beats_b = a.points * b.queens > b.points * a.queens
  spec b_beats_c = b.points * c.queens > c.points * b.queens
  spec a_beats_c = a.points * c.queens > c.points * a.queens

  require a.queens > 0 and b.queens > 0 and c.queens > 0

  claim if a_beats_b and b_beats_c { a_beats_c }
  claim if a_beats_c { a_beats_b or b_beats_c }
}

fn promise(outlook: Outlook, queens: Queens, ground: Ground) -> Promise {
  claim 1 <= result.queens <= 12 + 12 * outlook.neighbors.size
  claim 0 <= result.points <= 4 * result.queens
  claim result.queens == crowd_on(ground, outlook, queens)
  claim result.points
    == worth(outlook.layout, ground) * min(result.queens, outlook.free_sites.on(ground))

  others = outlook.neighbors.sum(neighbor => {
    if neighbor.mark == ground { 4 * neighbor.scouts / (1 + neighbor.bluffs) } else { 0 }
  })

  // With no crowd at all, a ground promises what it would to one queen.
  crowd = max(1, queens + others)
  nests = min(crowd, outlook.free_sites.on(ground))
  Promise { points: worth(outlook.layout, ground) * nests, queens: crowd }
}
