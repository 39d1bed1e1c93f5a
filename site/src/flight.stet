// What becomes of the queens that are launched on one day.
import ./line { Line }
import ./shares { is_rounded_share, most_members, portion, share_out, shares_average_out }

pub type Weather = fine | rain

// What the queens fly into. `appetite` is the most that the birds will eat.
pub data Sky { weather: Weather, appetite: Size, free_sites: Size }

// Three large random numbers, which settle who gets the odd ones when a share isn't whole.
pub data Lots { for_line: Size, for_birds: Size, for_sites: Size }

// Each list has a number for each colony, in the order that their launches were given.
pub type Flight {
  pub readonly sky: Sky,
  pub readonly launched: List<Size>,
  pub readonly eaten: List<Size>,
  pub readonly stranded: List<Size>,
  pub readonly settled: List<Size>,
}
  claim @eaten.size == @launched.size and @stranded.size == @launched.size
  claim @settled.size == @launched.size
  // Every launched queen is counted exactly once.
  claim every seat in 0..@launched.size {
    @launched[seat] == @eaten[seat] + @stranded[seat] + @settled[seat]
  }
  // The birds never eat beyond their limit, and no site is settled twice.
  claim @eaten.sum() <= @sky.appetite and @settled.sum() <= @sky.free_sites
  // Rain grounds everyone.
  claim if @sky.weather == :rain { @eaten.sum() == 0 and @settled.sum() == 0 }
  // On a fine day the birds eat their fill, and then the survivors take all the sites that they
  // can.
  claim if @sky.weather == :fine {
    @eaten.sum() == min(@sky.appetite, @launched.sum())
      and @settled.sum() == min(@sky.free_sites, @launched.sum() - @eaten.sum())
  }
  // Each colony's losses and nests are its exact share of the whole, rounded up or down.
  claim every seat in 0..@launched.size {
    @launched.sum() == 0
      or is_rounded_share(@eaten[seat], @eaten.sum(), @launched[seat], @launched.sum())
  }
  claim every seat in 0..@launched.size {
    @launched.sum() == @eaten.sum()
      or is_rounded_share(
        @settled[seat],
        @settled.sum(),
        @launched[seat] - @eaten[seat],
        @launched.sum() - @eaten.sum(),
      )
  }

// The colonies leave their seats for a line that's drawn by lot, so no seat has any part in it.
pub fn fly(launched: [Size], sky: Sky, lots: Lots) -> Flight {
  proved require launched.sum() <= most_members
  claim result.launched == launched and result.sky == sky
  claim never panics

  line = Line(launched.size, lots.for_line)
  flight = fly_in_line(line.in_order(launched), sky, lots)
  Flight {
    sky,
    launched,
    eaten: line.by_seat(flight.eaten),
    stranded: line.by_seat(flight.stranded),
    settled: line.by_seat(flight.settled),
  }
}

// The same, for colonies that are already in line.
fn fly_in_line(launched: [Size], sky: Sky, lots: Lots) -> Flight {
  proved require launched.sum() <= most_members
  claim result.launched == launched and result.sky == sky
  claim has_portions(result, lots)

  is_fine = sky.weather == :fine
  eaten = take_up_to(if is_fine { sky.appetite } else { 0 }, launched, lots.for_birds)
  survivors = subtract(launched, eaten)
  settled = take_up_to(if is_fine { sky.free_sites } else { 0 }, survivors, lots.for_sites)
  Flight { sky, launched, eaten, stranded: subtract(survivors, settled), settled }
}

// Whether this is the flight that these lots give.
pub spec fn is_drawn_by(flight: Flight, lots: Lots) -> Bool {
  flight.launched.sum() <= most_members and flight == fly(flight.launched, flight.sky, lots)
}

// Whether the birds' lot shared out this flight's losses, and the sites' lot its nests. These are
// the shares that `no_place_is_favored` is about.
spec fn has_portions(flight: Flight, lots: Lots) -> Bool {
  (launched, eaten, settled) = (flight.launched, flight.eaten, flight.settled)
  (flew, survived) = (launched.sum(), launched.sum() - eaten.sum())
  every seat in 0..launched.size {
    ahead = launched[..seat].sum()
    (flew == 0
        or eaten[seat] == portion(eaten.sum(), ahead, launched[seat], flew, lots.for_birds % flew))
      and (survived == 0
        or settled[seat] == portion(
          settled.sum(),
          ahead - eaten[..seat].sum(),
          launched[seat] - eaten[seat],
          survived,
          lots.for_sites % survived,
        ))
  }
}

fn take_up_to(limit: Size, queens: [Size], lot: Size) -> List<Size> {
  proved require queens.sum() <= most_members

  total: Int = queens.sum()
  share_out(min(limit, total), queens, lot % max(total, 1))
}

fn subtract(whole: [Size], part: [Size]) -> List<Size> {
  require whole.size == part.size and every i in 0..whole.size { part[i] <= whole[i] }
  claim result.size == whole.size and result.sum() == whole.sum() - part.sum()
  claim every i in 0..whole.size { result[i] == whole[i] - part[i] }
  claim every i in 0..whole.size { result[..i].sum() == whole[..i].sum() - part[..i].sum() }

  var rest = List<Size>()
  for i, count in whole { rest.push(count - part[i]) }
  rest
}

// Fly the same queens once for each way that the birds' lot can fall, and on average a colony loses
// exactly its share of all that are eaten. Its seat makes no difference.
pub proof fn losses_favor_no_seat(
  flights: [Flight],
  launched: [Size],
  sky: Sky,
  lots: Lots,
  seat: Int,
) {
  require 0 <= seat < launched.size and 0 < launched.sum() <= most_members
  require flights.size == launched.sum()
  require every for_birds, flight in flights {
    flight == fly(launched, sky, Lots { ..lots, for_birds })
  }

  claim flights.sum(flight => flight.eaten[seat]) == flights[0].eaten.sum() * launched[seat]

  // The line is the same in every flight, so the colony always has the same queens ahead of it.
  line = Line(launched.size, lots.for_line)
  (lined_up, place) = (line.in_order(launched), line.place_of(seat))
  (eaten, ahead) = (flights[0].eaten.sum(), lined_up[..place].sum())
  prove every for_birds, flight in flights {
    flight.eaten[seat] == fly_in_line(lined_up, sky, Lots { ..lots, for_birds }).eaten[place]
  }

  prove every for_birds, flight in flights {
    flight.eaten[seat] == portion(eaten, ahead, launched[seat], flights.size, for_birds)
  }

  shares_average_out(flights.map(flight => flight.eaten[seat]), eaten, ahead, launched[seat])
}

// Likewise for the sites' lot, a colony's survivors get exactly their share of the nests.
pub proof fn nests_favor_no_seat(
  flights: [Flight],
  launched: [Size],
  sky: Sky,
  lots: Lots,
  seat: Int,
) {
  require 0 <= seat < launched.size and launched.sum() <= most_members
  require flights.size > 0 and flights.size == launched.sum() - flights[0].eaten.sum()
  require every for_sites, flight in flights {
    flight == fly(launched, sky, Lots { ..lots, for_sites })
  }

  claim flights.sum(flight => flight.settled[seat])
    == flights[0].settled.sum() * (launched[seat] - flights[0].eaten[seat])

  prove every flight in flights { flight.eaten == flights[0].eaten }

  line = Line(launched.size, lots.for_line)
  (lined_up, place) = (line.in_order(launched), line.place_of(seat))
  eaten = fly_in_line(lined_up, sky, lots).eaten
  prove every i in 0..place { eaten[i] <= lined_up[i] }
  prove eaten[..place].sum() <= lined_up[..place].sum()
  (settled, survivors) = (flights[0].settled.sum(), launched[seat] - flights[0].eaten[seat])
  ahead = lined_up[..place].sum() - eaten[..place].sum()
  prove eaten[place] == flights[0].eaten[seat] and eaten.sum() == flights[0].eaten.sum()
  prove every for_sites, flight in flights {
    in_line = fly_in_line(lined_up, sky, Lots { ..lots, for_sites })
    in_line.eaten == eaten
      and in_line.settled.sum() == settled
      and flight.settled[seat] == in_line.settled[place]
  }

  prove every for_sites, flight in flights {
    flight.settled[seat] == portion(settled, ahead, survivors, flights.size, for_sites)
  }

  shares_average_out(flights.map(flight => flight.settled[seat]), settled, ahead, survivors)
}

// Seat the colonies in any other way. If the lot for the line stands them in the same order as
// before, each has just the losses and nests that it had. So as long as every order is as likely,
// so is every result, and no seat has a better chance of winning.
pub proof fn seats_make_no_difference(
  launched: [Size],
  reseated: [Size],
  sky: Sky,
  lots: Lots,
  for_line: Size,
) {
  spec line = Line(launched.size, lots.for_line)
  spec new_line = Line(reseated.size, for_line)

  require launched.sum() <= most_members and reseated.sum() <= most_members
  require line.in_order(launched) == new_line.in_order(reseated)

  spec before = fly(launched, sky, lots)
  spec after = fly(reseated, sky, Lots { ..lots, for_line })
  claim every place in 0..launched.size {
    (seat, new_seat) = (line.seats[place], new_line.seats[place])
    before.eaten[seat] == after.eaten[new_seat] and before.settled[seat] == after.settled[new_seat]
  }

  first = fly_in_line(line.in_order(launched), sky, lots)
  second = fly_in_line(new_line.in_order(reseated), sky, Lots { ..lots, for_line })
  prove first.eaten == second.eaten
  prove first.settled == second.settled
}
