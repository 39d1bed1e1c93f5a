// The six colonies, and the limits that they all play under.

pub const colony_count = 6
pub const hand_size = 12
pub const most_scouts = 3
pub const site_count = 40

pub type Queens = Int where 0 <= it <= hand_size
pub type Scouts = Int where 0 <= it <= most_scouts

pub table Colony | title: Str | color: Literal | character: Str {
  you            | "You"      | "#ffc933"      | "Under the step"
  kerb           | "Kerb"     | "#ff6b4a"      | "Impatient"
  compost        | "Compost"  | "#4fdcc0"      | "Follows crowds"
  rockery        | "Rockery"  | "#6fb1ff"      | "Hedges its bets"
  drain          | "Drain"    | "#c792ff"      | "A known liar"
  sundial        | "Sundial"  | "#ff9ccb"      | "Trusts itself"
}

// A colony's place in every list that has an item for each of them.
pub fn Colony.seat(self) -> Int {
  // Nearly every other claim takes it for granted that the six colonies fill the six seats.
  claim Colony.all.size == colony_count and Colony.all[result] == self

  Int(self)
}
