test "any 720 lots in a row put six seats in each of their 720 orders" (first: u32) {
  expect Set.of(List.filled_by(720, i => Line(6, Int(first) + i).seats)).size == 720
}

test "only what's left of a lot after taking out 720s matters" (lot: Size) {
  expect Line(6, lot) == Line(6, lot % 720)
}

expect Line(6, 0).seats == [0, 1, 2, 3, 4, 5]
expect Line(3, 4).seats == [1, 2, 0]
expect Line(3, 4).in_order([10, 11, 12]) == [11, 12, 10]
expect Line(3, 4).by_seat([11, 12, 10]) == [10, 11, 12]
