// Shares out a whole number of things among groups, in proportion to their sizes.
//
// Picture the members of every group standing in one line, and a comb with evenly spaced teeth laid
// along it. Each group gets one thing for each tooth that falls on it. A lot decides how far along
// the comb is slid, so the rounding favors nobody, wherever they stand.

// With no more members than this, a product of two counts can't overflow.
pub const most_members = 1 << 31

// Shares `amount` among the groups. The lot is drawn from 0 up to the number of members.
pub fn share_out(amount: Int, sizes: [Size], lot: Int) -> List<Size> {
  spec total = sizes.sum()
  proved require sizes.sum() <= most_members
  require 0 <= amount <= sizes.sum() and 0 <= lot < max(sizes.sum(), 1)
  claim never panics
  claim result.size == sizes.size and result.sum() == amount
  claim every i in 0..sizes.size { result[i] <= sizes[i] }
  claim every i in 0..sizes.size {
    total == 0 or is_rounded_share(result[i], amount, sizes[i], total)
  }

  claim every i in 0..sizes.size {
    total == 0 or result[i] == portion(amount, sizes[..i].sum(), sizes[i], total, lot)
  }

  members: Int = sizes.sum()
  if members == 0 { return List.filled(sizes.size, 0) }

  var shares = List<Size>(), ahead = 0
  for at, size in sizes {
    invariant ahead == sizes[..at].sum() and shares.size == at
    invariant shares.sum() == teeth(amount, ahead, members, lot)

    invariant every i in 0..at { shares[i] <= sizes[i] }

    prove 0 <= ahead + size <= most_members and 0 <= amount <= most_members
    prove 0 <= (ahead + size) * amount <= most_members * most_members
    share = ((ahead + size) * amount + lot) / members - (ahead * amount + lot) / members
    prove is_rounded_share(share, amount, size, members)
    prove share <= size
    shares.push(share)
    ahead += size
  }

  shares
}

// Whether `share` is the exact share, `amount * size / total`, rounded either up or down.
pub spec fn is_rounded_share(share: Int, amount: Int, size: Int, total: Int) -> Bool {
  (share - 1) * total < amount * size < (share + 1) * total
}

// How many teeth fall on the first `members` in the line.
spec fn teeth(amount: Int, members: Int, total: Int, lot: Int) -> Int {
  if total > 0 { (members * amount + lot) / total } else { 0 }
}

// What a group gets when it has `ahead` members of other groups in front of it.
pub spec fn portion(amount: Int, ahead: Int, size: Int, total: Int, lot: Int) -> Int {
  teeth(amount, ahead + size, total, lot) - teeth(amount, ahead, total, lot)
}

// What a group gets in all, if each of the first `lots` lots is drawn once.
spec fn portions(amount: Int, ahead: Int, size: Int, total: Int, lots: Int) -> Int {
  if lots <= 0 { return 0 }
  portions(amount, ahead, size, total, lots - 1) + portion(amount, ahead, size, total, lots - 1)
}

// Averaged over all the lots, a group gets exactly `amount * size / total`, wherever it stands.
pub proof fn no_place_is_favored(amount: Int, ahead: Int, size: Int, total: Int) {
  require amount >= 0 and ahead >= 0 and size >= 0 and total > 0
  claim portions(amount, ahead, size, total, total) == amount * size

  add_up_portions(amount, ahead, size, total, total)
}

// The same, for a list of what a group gets under each lot in turn.
pub proof fn shares_average_out(shares: [Size], amount: Int, ahead: Int, size: Int) {
  require amount >= 0 and ahead >= 0 and size >= 0 and shares.size > 0
  require every lot, share in shares { share == portion(amount, ahead, size, shares.size, lot) }
  claim shares.sum() == amount * size

  // The list adds up, one lot at a time, to what `portions` does.
  prove every lots in 0..=shares.size {
    shares[..lots].sum() == portions(amount, ahead, size, shares.size, lots)
  }

  no_place_is_favored(amount, ahead, size, shares.size)
}

// The sum of `(start + lot) / total` over the first `lots` lots, which steps up by one at most
// once.
spec fn staircase(start: Int, total: Int, lots: Int) -> Int {
  require total > 0

  lots * (start / total) + max(0, start % total + lots - total)
}

proof fn add_up_portions(amount: Int, ahead: Int, size: Int, total: Int, lots: Int) {
  require amount >= 0 and ahead >= 0 and size >= 0 and total > 0 and 0 <= lots <= total
  claim portions(amount, ahead, size, total, lots)
    == staircase((ahead + size) * amount, total, lots) - staircase(ahead * amount, total, lots)

  if lots > 0 { add_up_portions(amount, ahead, size, total, lots - 1) }
}
