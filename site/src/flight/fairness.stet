// The three proofs that a flight favors no seat. Their lemmas are in fairness_lemmas.stet.
part of flight

// Fly the same queens once for each way that the birds' lot can fall, and on average a colony loses
// exactly its share of all that are eaten. Neither its seat nor its ground makes any difference.
pub proof fn losses_favor_no_seat(
  flights: [Flight],
  launched: [Size],
  grounds: [Ground],
  sky: Sky,
  lots: Lots,
  seat: Int,
) {
  require 0 <= seat < launched.size and 0 < launched.sum() <= most_members
  require flights.size == launched.sum() and grounds.size == launched.size
  require every for_birds, flight in flights {
    flight == fly(launched, grounds, sky, Lots { ..lots, for_birds })
  }

  claim flights.sum(flight => flight.eaten[seat]) == flights[0].eaten.sum() * launched[seat]

  line = Line(launched.size, lots.for_line)
  limit = if sky.weather == :fine { sky.appetite } else { 0 }
  prove every lot, flight in flights { flight.eaten == take_up_to(limit, launched, line, lot) }
  takings_average_out(flights.map(flight => flight.eaten[seat]), limit, launched, line, seat)
}

// Likewise for the sites' lot, a colony's survivors get exactly their share of the nests on their
// ground.
pub proof fn nests_favor_no_seat(
  flights: [Flight],
  launched: [Size],
  grounds: [Ground],
  sky: Sky,
  lots: Lots,
  seat: Int,
) {
  require 0 <= seat < launched.size and launched.sum() <= most_members
  require flights.size > 0 and grounds.size == launched.size
  require flights.size
    == total_on(grounds[seat], grounds, launched)
      - total_on(grounds[seat], grounds, flights[0].eaten)
  require every for_sites, flight in flights {
    flight == fly(launched, grounds, sky, Lots { ..lots, for_sites })
  }

  claim flights.sum(flight => flight.settled[seat])
    == total_on(grounds[seat], grounds, flights[0].settled)
      * (launched[seat] - flights[0].eaten[seat])

  line = Line(launched.size, lots.for_line)
  sites = if sky.weather == :fine { sky.free_sites } else { Sites {} }
  eaten =
    take_up_to(if sky.weather == :fine { sky.appetite } else { 0 }, launched, line, lots.for_birds)
  prove every lot in 0..flights.size { flights[lot].eaten == eaten }
  survivors = subtract(launched, eaten)
  totals_subtract(grounds, launched, eaten, survivors, launched.size)

  (limit, crowd) = (sites.on(grounds[seat]), only_on(grounds[seat], grounds, survivors))
  prove total_on(grounds[seat], grounds, flights[0].settled) == min(limit, crowd.sum())
  prove crowd[seat] == launched[seat] - flights[0].eaten[seat]
  takings_average_out(flights.map(flight => flight.settled[seat]), limit, crowd, line, seat)
}

// Seat the colonies in any other way. If the lot for the line stands them in the same order as
// before, each has just the losses and nests that it had. So as long as every order is as likely,
// so is every result, and no seat has a better chance of winning.
pub proof fn seats_make_no_difference(
  launched: [Size],
  grounds: [Ground],
  reseated: [Size],
  new_grounds: [Ground],
  sky: Sky,
  lots: Lots,
  for_line: Size,
) {
  spec line = Line(launched.size, lots.for_line)
  spec new_line = Line(reseated.size, for_line)

  require launched.sum() <= most_members and reseated.sum() <= most_members
  require grounds.size == launched.size and new_grounds.size == reseated.size
  require line.in_order(launched) == new_line.in_order(reseated)
  require every place, seat in line.seats { grounds[seat] == new_grounds[new_line.seats[place]] }

  spec before = fly(launched, grounds, sky, lots)
  spec after = fly(reseated, new_grounds, sky, Lots { ..lots, for_line })
  claim every place in 0..launched.size {
    (seat, new_seat) = (line.seats[place], new_line.seats[place])
    before.eaten[seat] == after.eaten[new_seat] and before.settled[seat] == after.settled[new_seat]
  }

  // First the same colonies lose the same queens, and then each ground goes the same way.
  is_fine = sky.weather == :fine
  takings_match(
    if is_fine { sky.appetite } else { 0 },
    launched,
    line,
    reseated,
    new_line,
    lots.for_birds,
  )
  prove are_alike(before.eaten, line, after.eaten, new_line)
  (survivors, new_survivors) = (subtract(launched, before.eaten), subtract(reseated, after.eaten))
  sites = if is_fine { sky.free_sites } else { Sites {} }
  landings_match(
    survivors, grounds, line, new_survivors, new_grounds, new_line, sites, lots.for_sites,
  )
}
