// What becomes of the queens that are launched on one day.
import ./shares { is_rounded_share, most_members, portion, share_out, shares_average_out }

pub type Weather = fine | rain

// What the queens fly into. `appetite` is the most that the birds will eat.
pub data Sky { weather: Weather, appetite: Size, free_sites: Size }

// Two large random numbers, which settle who gets the odd ones when a share isn't whole.
pub data Lots { for_birds: Size, for_sites: Size }

// Each list has a number for each colony, in the order of their seats.
pub type Flight {
  pub readonly sky: Sky,
  pub readonly launched: List<Size>,
  pub readonly eaten: List<Size>,
  pub readonly stranded: List<Size>,
  pub readonly settled: List<Size>,
}
  claim @eaten.size == @launched.size and @stranded.size == @launched.size
  claim @settled.size == @launched.size
  // Every launched queen is counted exactly once.
  claim every seat in 0..@launched.size {
    @launched[seat] == @eaten[seat] + @stranded[seat] + @settled[seat]
  }
  // The birds never eat beyond their limit, and no site is settled twice.
  claim @eaten.sum() <= @sky.appetite and @settled.sum() <= @sky.free_sites
  // Rain grounds everyone.
  claim if @sky.weather == :rain { @eaten.sum() == 0 and @settled.sum() == 0 }
  // On a fine day the birds eat their fill, and then the survivors take all the sites that they
  // can.
  claim if @sky.weather == :fine {
    @eaten.sum() == min(@sky.appetite, @launched.sum())
      and @settled.sum() == min(@sky.free_sites, @launched.sum() - @eaten.sum())
  }
  // Each colony's losses and nests are its exact share of the whole, rounded up or down.
  claim every seat in 0..@launched.size {
    @launched.sum() == 0
      or is_rounded_share(@eaten[seat], @eaten.sum(), @launched[seat], @launched.sum())
  }
  claim every seat in 0..@launched.size {
    @launched.sum() == @eaten.sum()
      or is_rounded_share(
        @settled[seat],
        @settled.sum(),
        @launched[seat] - @eaten[seat],
        @launched.sum() - @eaten.sum(),
      )
  }

pub fn fly(launched: [Size], sky: Sky, lots: Lots) -> Flight {
  proved require launched.sum() <= most_members
  claim result.launched == launched and result.sky == sky
  claim is_drawn_by(result, lots)

  is_fine = sky.weather == :fine
  eaten = take_up_to(if is_fine { sky.appetite } else { 0 }, launched, lots.for_birds)
  survivors = subtract(launched, eaten)
  settled = take_up_to(if is_fine { sky.free_sites } else { 0 }, survivors, lots.for_sites)
  Flight { sky, launched, eaten, stranded: subtract(survivors, settled), settled }
}

// Whether the birds' lot shared out this flight's losses, and the sites' lot its nests. These are
// the shares that `no_place_is_favored` is about.
pub spec fn is_drawn_by(flight: Flight, lots: Lots) -> Bool {
  (launched, eaten, settled) = (flight.launched, flight.eaten, flight.settled)
  (flew, survived) = (launched.sum(), launched.sum() - eaten.sum())
  every seat in 0..launched.size {
    ahead = launched[..seat].sum()
    (flew == 0
        or eaten[seat] == portion(eaten.sum(), ahead, launched[seat], flew, lots.for_birds % flew))
      and (survived == 0
        or settled[seat] == portion(
          settled.sum(),
          ahead - eaten[..seat].sum(),
          launched[seat] - eaten[seat],
          survived,
          lots.for_sites % survived,
        ))
  }
}

fn take_up_to(limit: Size, queens: [Size], lot: Size) -> List<Size> {
  proved require queens.sum() <= most_members

  total: Int = queens.sum()
  share_out(min(limit, total), queens, lot % max(total, 1))
}

fn subtract(whole: [Size], part: [Size]) -> List<Size> {
  require whole.size == part.size and every i in 0..whole.size { part[i] <= whole[i] }
  claim result.size == whole.size and result.sum() == whole.sum() - part.sum()
  claim every i in 0..whole.size { result[i] == whole[i] - part[i] }
  claim every i in 0..whole.size { result[..i].sum() == whole[..i].sum() - part[..i].sum() }

  var rest = List<Size>()
  for i, count in whole { rest.push(count - part[i]) }
  rest
}

// Fly the same queens once for each way that the birds' lot can fall, and on average a colony loses
// exactly its share of all that are eaten. Its seat makes no difference.
pub proof fn losses_favor_no_seat(
  flights: [Flight],
  launched: [Size],
  sky: Sky,
  for_sites: Size,
  seat: Int,
) {
  require 0 <= seat < launched.size and 0 < launched.sum() <= most_members
  require flights.size == launched.sum()
  require every for_birds, flight in flights {
    flight == fly(launched, sky, Lots { for_birds, for_sites })
  }

  claim flights.sum(flight => flight.eaten[seat]) == flights[0].eaten.sum() * launched[seat]

  shares_average_out(
    flights.map(flight => flight.eaten[seat]),
    flights[0].eaten.sum(),
    launched[..seat].sum(),
    launched[seat],
  )
}

// Likewise for the sites' lot, a colony's survivors get exactly their share of the nests.
pub proof fn nests_favor_no_seat(
  flights: [Flight],
  launched: [Size],
  sky: Sky,
  for_birds: Size,
  seat: Int,
) {
  require 0 <= seat < launched.size and launched.sum() <= most_members
  require flights.size > 0 and flights.size == launched.sum() - flights[0].eaten.sum()
  require every for_sites, flight in flights {
    flight == fly(launched, sky, Lots { for_birds, for_sites })
  }

  claim flights.sum(flight => flight.settled[seat])
    == flights[0].settled.sum() * (launched[seat] - flights[0].eaten[seat])

  prove every flight in flights { flight.eaten == flights[0].eaten }

  shares_average_out(
    flights.map(flight => flight.settled[seat]),
    flights[0].settled.sum(),
    launched[..seat].sum() - flights[0].eaten[..seat].sum(),
    launched[seat] - flights[0].eaten[seat],
  )
}
