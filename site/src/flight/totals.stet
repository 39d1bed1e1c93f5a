// What the claims about a flight mean by a ground's total, and the lemmas that add those up.
part of flight

// Adds up the counts of the colonies that chose this ground.
pub spec fn total_on(ground: Ground, grounds: [Ground], counts: [Size]) -> Int {
  total_before(counts.size, ground, grounds, counts)
}

spec fn total_before(seat: Int, ground: Ground, grounds: [Ground], counts: [Size]) -> Int {
  claim result >= 0

  if seat <= 0 or seat > grounds.size or seat > counts.size { return 0 }
  total_before(seat - 1, ground, grounds, counts)
    + if grounds[seat - 1] == ground { counts[seat - 1] } else { 0 }
}

spec fn is_part_on(part: [Size], ground: Ground, grounds: [Ground], counts: [Size]) -> Bool {
  part.size == counts.size and grounds.size == counts.size and every seat, count in part {
    count == if grounds[seat] == ground { counts[seat] } else { 0 }
  }
}

// The next three are facts about totals, which are proved a seat at a time.
proof fn part_adds_up(part: [Size], ground: Ground, grounds: [Ground], counts: [Size], seat: Int) {
  require is_part_on(part, ground, grounds, counts) and 0 <= seat <= counts.size
  claim part[..seat].sum() == total_before(seat, ground, grounds, counts)

  if seat > 0 { part_adds_up(part, ground, grounds, counts, seat - 1) }
}

proof fn grounds_add_up(grounds: [Ground], counts: [Size], seat: Int) {
  require grounds.size == counts.size and 0 <= seat <= counts.size
  claim counts[..seat].sum()
    == total_before(seat, :lawn, grounds, counts)
      + total_before(seat, :flowerbed, grounds, counts)
      + total_before(seat, :patio, grounds, counts)

  if seat > 0 { grounds_add_up(grounds, counts, seat - 1) }
}

proof fn totals_subtract(grounds: [Ground], whole: [Size], part: [Size], rest: [Size], seat: Int) {
  require 0 <= seat <= grounds.size and grounds.size == whole.size
  require part.size == whole.size and rest.size == whole.size
  require every i in 0..whole.size { rest[i] == whole[i] - part[i] }
  claim every ground: Ground {
    total_before(seat, ground, grounds, rest)
      == total_before(seat, ground, grounds, whole) - total_before(seat, ground, grounds, part)
  }

  if seat > 0 { totals_subtract(grounds, whole, part, rest, seat - 1) }
}
