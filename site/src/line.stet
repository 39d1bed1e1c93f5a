// The order in which the colonies stand while losses and sites are shared out. Who stands between
// two colonies settles whether they're unlucky together, and so their chances of winning. That's
// why the order is drawn by lot, and isn't that of their seats.

// Every seat, from the front of the line to the back.
pub type Line { pub readonly seats: List<Int> }
  claim is_permutation(@seats, range_list(0, @seats.size))

// Each digit of the lot picks the next in line from those that are left. So with six seats, every
// 720 lots give each order once. A lot of 0 leaves them in the order of their seats.
pub fn Line.new(count: Size, lot: Size) -> Line {
  claim result.seats.size == count

  var seats = List.filled_by(count, seat => seat), digits = lot
  for place in 0..count {
    seats.swap(place, place + digits % (count - place))
    digits /= count - place
  }

  Line { seats }
}

pub fn Line.place_of(self, seat: Int) -> Int {
  require 0 <= seat < @seats.size
  claim 0 <= result < @seats.size and @seats[result] == seat
  claim every place, other in @seats { (other == seat) == (place == result) }
  claim never panics

  // The seat is one of those that the line is a reordering of.
  prove range_list(0, @seats.size)[seat] == seat
  @seats.find(seat) else panic("every seat is in the line")
}

// Takes a number for each seat, and puts them in the line's order.
pub fn Line.in_order(self, by_seat: [Size]) -> List<Size> {
  require by_seat.size == @seats.size
  claim result.size == by_seat.size and result.sum() == by_seat.sum()
  claim every seat in 0..by_seat.size { result[@place_of(seat)] == by_seat[seat] }
  claim never panics

  @seats.map(seat => by_seat[seat])
}

// Takes a number for each place in the line, and gives them back to their seats.
pub fn Line.by_seat(self, in_order: [Size]) -> List<Size> {
  require in_order.size == @seats.size
  claim result.size == in_order.size and result.sum() == in_order.sum()
  claim every seat in 0..in_order.size { result[seat] == in_order[@place_of(seat)] }
  claim never panics

  by_seat = List.filled_by(in_order.size, seat => in_order[@place_of(seat)])

  // Lining these up again gives what we began with, so the sums are equal.
  prove every place, seat in @seats { @place_of(seat) == place }
  prove @in_order(by_seat) == in_order
  by_seat
}
