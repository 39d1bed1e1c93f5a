expect share_out(6, [12, 0, 6], 0) == [4, 0, 2]
expect share_out(0, [0, 0], 0) == [0, 0]
expect share_out(5, [2, 3], 4) == [2, 3]

test "an odd one out goes to each of three equal groups for one lot in three" {
  winners = List.filled_by(6, lot => share_out(1, [2, 2, 2], lot).find(1) else -1)
  expect winners == [2, 2, 1, 1, 0, 0]
}

type Small = Int where 0 <= it <= 12

test "over all the lots, each group gets exactly its share" (groups: [Small; 6], wanted: u8) {
  sizes = groups.map(size => Size(size))
  total: Int = sizes.sum()
  amount = Int(wanted) % (total + 1)
  for i, size in sizes {
    received = List.filled_by(total, lot => share_out(amount, sizes, lot)[i])
    expect received.sum() == amount * size
  }
}
