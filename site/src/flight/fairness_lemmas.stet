// The lemmas that fairness.stet uses.
part of flight

// Averaged over every lot, `take_up_to` takes exactly a colony's share, wherever it sits.
proof fn takings_average_out(takings: [Size], limit: Size, queens: [Size], line: Line, seat: Int) {
  require 0 <= seat < queens.size and line.seats.size == queens.size
  require 0 < queens.sum() <= most_members and takings.size == queens.sum()
  require every lot, taken in takings { taken == take_up_to(limit, queens, line, lot)[seat] }
  claim takings.sum() == min(limit, queens.sum()) * queens[seat]

  // The line is the same for every lot, so the colony always has the same queens ahead of it.
  ahead = line.in_order(queens)[..line.place_of(seat)].sum()
  shares_average_out(takings, min(limit, queens.sum()), ahead, queens[seat])
}

// Whether each place in the two lines has the same count.
spec fn are_alike(counts: [Size], line: Line, others: [Size], new_line: Line) -> Bool {
  counts.size == line.seats.size
    and others.size == counts.size
    and new_line.seats.size == counts.size
    and every place in 0..counts.size { counts[line.seats[place]] == others[new_line.seats[place]] }
}

// If two lines are alike, so is what `take_up_to` takes from them.
proof fn takings_match(
  limit: Size,
  queens: [Size],
  line: Line,
  others: [Size],
  new_line: Line,
  lot: Size,
) {
  require are_alike(queens, line, others, new_line)
  require queens.sum() <= most_members and others.sum() <= most_members
  claim are_alike(
    take_up_to(limit, queens, line, lot),
    line,
    take_up_to(limit, others, new_line, lot),
    new_line,
  )

  prove line.in_order(queens) == new_line.in_order(others)
  prove queens.sum() == others.sum()
  prove every place in 0..queens.size {
    line.place_of(line.seats[place]) == place and new_line.place_of(new_line.seats[place]) == place
  }
}

// And so are their nests, if each place in the two has chosen the same ground.
proof fn landings_match(
  survivors: [Size],
  grounds: [Ground],
  line: Line,
  others: [Size],
  new_grounds: [Ground],
  new_line: Line,
  sites: Sites,
  lot: Size,
) {
  require are_alike(survivors, line, others, new_line)
  require survivors.sum() <= most_members and others.sum() <= most_members
  require grounds.size == survivors.size and new_grounds.size == others.size
  require every place, seat in line.seats { grounds[seat] == new_grounds[new_line.seats[place]] }
  claim are_alike(
    land(survivors, grounds, sites, line, lot),
    line,
    land(others, new_grounds, sites, new_line, lot),
    new_line,
  )

  prove every ground: Ground {
    are_alike(
      take_up_to(sites.on(ground), only_on(ground, grounds, survivors), line, lot),
      line,
      take_up_to(sites.on(ground), only_on(ground, new_grounds, others), new_line, lot),
      new_line,
    )
  } by {
    (crowd, new_crowd) = (only_on(ground, grounds, survivors), only_on(ground, new_grounds, others))
    takings_match(sites.on(ground), crowd, line, new_crowd, new_line, lot)
  }
}
