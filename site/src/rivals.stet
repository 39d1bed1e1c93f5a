// How a rival decides. All that it can go on is in its Outlook, which has no weather, no other
// colony's forecast, and nobody's choice of queens.
import ./colonies { Colony, Queens, Scouts, hand_size }
import ./week { Gulls, Hint }

// One day, as a colony foresees it.
pub data Prospect { hint: Hint, gulls: Gulls }

// What anyone on the pavement can tell about another colony.
pub data Neighbor { queens: Queens, scouts: Scouts, bluffs: Size }

pub data Outlook {
  colony: Colony,
  queens: Queens,
  today: Prospect,
  days_ahead: List<Prospect>,
  neighbors: List<Neighbor>,
}

// The numbers are points, on the same scale as a forecast's percentage. `haste` is added every day,
// and `herding` for each scout that's believed. `caution` is how many points it takes to go from
// risking a third of the queens to risking them all.
data Temper { haste: Int, herding: Int, caution: Int }

table temper(colony: Colony) -> Temper {
  :kerb          => Temper { haste: 22, herding: 9, caution: 45 }
  :compost       => Temper { haste: -12, herding: 15, caution: 35 }
  :rockery       => Temper { haste: 8, herding: 10, caution: 80 }
  :sundial       => Temper { haste: 32, herding: 5, caution: 30 }
  :drain or :you => Temper { haste: 4, herding: 11, caution: 40 }
}

const points_to_fly = 100

pub fn choose_scouts(outlook: Outlook) -> Scouts {
  claim outlook.colony == :drain or result <= outlook.queens

  if outlook.queens == 0 { return 0 }
  if outlook.colony == :drain and outlook.today.hint.percent_fine < 50 { return 3 }

  // An honest colony sends no more scouts than it has queens to follow them.
  min(outlook.queens, scouts_for(keenness(outlook)))
}

table scouts_for(points: Int) -> Scouts {
  70..    => 3
  50..=69 => 2
  30..=49 => 1
  else    => 0
}

pub fn choose_queens(outlook: Outlook) -> Queens {
  claim result <= outlook.queens
  claim if outlook.days_ahead.is_empty() { result == outlook.queens }

  // A queen that's still at home on Sunday night founds nothing.
  if outlook.days_ahead.is_empty() { return outlook.queens }

  mood = temper(outlook.colony)
  points = keenness(outlook) + mood.haste + believed_scouts(outlook.neighbors, mood.herding)
  if points < points_to_fly { return 0 }
  third = hand_size / 3
  min(outlook.queens, third + 2 * third * (points - points_to_fly) / mood.caution)
}

// How much a colony likes today, before it has seen any scouts. It's choosier while it has days to
// spare, and more so if they look better.
fn keenness(outlook: Outlook) -> Int {
  today = appeal(outlook.today)
  better_days = outlook.days_ahead.count(day => appeal(day) > today)
  today + 30 - 10 * outlook.days_ahead.size - 4 * better_days
}

fn appeal(day: Prospect) -> Int { day.hint.percent_fine - 5 * (day.gulls - 4) }

// Scouts count for less if their colony has few queens left to fly, or has bluffed before.
fn believed_scouts(neighbors: [Neighbor], points_each: Int) -> Int {
  neighbors.sum(neighbor => {
    points_each * neighbor.scouts * (neighbor.queens + hand_size)
      / (2 * hand_size * (1 + neighbor.bluffs))
  })
}
