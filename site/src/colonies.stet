// The six colonies, and the limits that they all play under.

pub const colony_count = 6
pub const hand_size = 12
pub const most_scouts = 3
pub const site_count = 40

pub type Queens = Int where 0 <= it <= hand_size
pub type Scouts = Int where 0 <= it <= most_scouts

pub table Colony | title: Str | color: Literal | character: Str {
  you            | "You"      | "#ffc933"      | "Your colony lives under the doorstep."
  kerb           | "Kerb"     | "#ff6b4a"      | "Kerb is impatient, and flies at the first good sign."
  compost        | "Compost"  | "#4fdcc0"      | "Compost goes wherever the crowd goes."
  rockery        | "Rockery"  | "#6fb1ff"      | "Rockery is careful, and likes to keep some queens back."
  drain          | "Drain"    | "#c792ff"      | "Drain sends scouts to lure others into the rain."
  sundial        | "Sundial"  | "#ff9ccb"      | "Sundial trusts its own forecast more than any scout."
}

// A colony's place in every list that has an item for each of them.
pub fn Colony.seat(self) -> Int { Int(self) }
