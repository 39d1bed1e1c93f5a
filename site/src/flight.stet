// What becomes of the queens that are launched on one day. The claims on `Flight` say what holds of
// every flight, and flight/fairness.stet proves that none favors a seat.
import ./grounds { Ground, Layout, Sites, worth }
import ./line { Line }
import ./shares { is_rounded_share, most_members, portion, share_out, shares_average_out }

part flight/fairness, flight/fairness_lemmas, flight/totals

pub type Weather = fine | rain

// What the queens fly into. `appetite` is the most that the birds will eat.
pub data Sky { weather: Weather, appetite: Size, free_sites: Sites }

// Three large random numbers, which settle who gets the odd ones when a share isn't whole.
pub data Lots { for_line: Size, for_birds: Size, for_sites: Size }

// Each list has an item for each colony, in the order that their launches were given.
pub type Flight {
  pub readonly sky: Sky,
  pub readonly launched: List<Size>,
  pub readonly grounds: List<Ground>,
  pub readonly eaten: List<Size>,
  pub readonly stranded: List<Size>,
  pub readonly settled: List<Size>,
}
  claim @eaten.size == @launched.size and @stranded.size == @launched.size
  claim @settled.size == @launched.size and @grounds.size == @launched.size
  // Every launched queen is counted exactly once.
  claim every seat in 0..@launched.size {
    @launched[seat] == @eaten[seat] + @stranded[seat] + @settled[seat]
  }
  // The birds never eat beyond their limit, and no site is settled twice.
  claim @eaten.sum() <= @sky.appetite
  claim every ground: Ground {
    total_on(ground, @grounds, @settled) <= @sky.free_sites.on(ground)
  }
  // Every nest is on one of the grounds.
  claim @settled.sum()
    == total_on(:lawn, @grounds, @settled)
      + total_on(:flowerbed, @grounds, @settled)
      + total_on(:patio, @grounds, @settled)
  // Rain grounds everyone.
  claim if @sky.weather == :rain { @eaten.sum() == 0 and @settled.sum() == 0 }
  // On a fine day the birds eat their fill, and then the survivors take all the sites that they can
  // on the ground that they chose.
  claim if @sky.weather == :fine { @eaten.sum() == min(@sky.appetite, @launched.sum()) }
  claim every ground: Ground {
    survivors = total_on(ground, @grounds, @launched) - total_on(ground, @grounds, @eaten)
    @sky.weather == :rain
      or total_on(ground, @grounds, @settled) == min(@sky.free_sites.on(ground), survivors)
  }
  // Each colony's losses are its exact share of the whole sky's, rounded up or down, and its nests
  // are likewise its share of its own ground's.
  claim every seat in 0..@launched.size {
    @launched.sum() == 0
      or is_rounded_share(@eaten[seat], @eaten.sum(), @launched[seat], @launched.sum())
  }
  claim every seat, ground in @grounds {
    survivors = total_on(ground, @grounds, @launched) - total_on(ground, @grounds, @eaten)
    survivors == 0
      or is_rounded_share(
        @settled[seat],
        total_on(ground, @grounds, @settled),
        @launched[seat] - @eaten[seat],
        survivors,
      )
  }

// The colonies leave their seats for a line that's drawn by lot, so no seat has any part in it.
pub fn fly(launched: [Size], grounds: [Ground], sky: Sky, lots: Lots) -> Flight {
  proved require launched.sum() <= most_members and grounds.size == launched.size
  claim result.launched == launched and result.grounds == grounds and result.sky == sky
  claim never panics
  claim terminates

  line = Line(launched.size, lots.for_line)
  is_fine = sky.weather == :fine
  eaten = take_up_to(if is_fine { sky.appetite } else { 0 }, launched, line, lots.for_birds)
  survivors = subtract(launched, eaten)
  sites = if is_fine { sky.free_sites } else { Sites {} }
  settled = land(survivors, grounds, sites, line, lots.for_sites)
  proof grounds_add_up(grounds, settled, settled.size)
  proof totals_subtract(grounds, launched, eaten, survivors, launched.size)
  Flight { sky, launched, grounds, eaten, stranded: subtract(survivors, settled), settled }
}

// What a colony's new nests are worth.
pub fn Flight.points(self, seat: Int, layout: Layout) -> Size {
  @settled[seat] * worth(layout, @grounds[seat])
}

pub fn Flight.sites_left(self) -> Sites {
  claim every ground: Ground {
    result.on(ground) == @sky.free_sites.on(ground) - total_on(ground, @grounds, @settled)
  }

  claim never panics
  claim terminates

  Sites { lawn: @left_on(:lawn), flowerbed: @left_on(:flowerbed), patio: @left_on(:patio) }
}

fn Flight.left_on(self, ground: Ground) -> Size {
  @sky.free_sites.on(ground) - only_on(ground, @grounds, @settled).sum()
}

// Whether this is the flight that these lots give.
pub spec fn is_drawn_by(flight: Flight, lots: Lots) -> Bool {
  flight.launched.sum() <= most_members
    and flight == fly(flight.launched, flight.grounds, flight.sky, lots)
}

// Shares each ground's sites among the survivors that chose it, and gives each colony's nests.
fn land(survivors: [Size], grounds: [Ground], sites: Sites, line: Line, lot: Size) -> List<Size> {
  proved require survivors.sum() <= most_members
  require grounds.size == survivors.size and line.seats.size == survivors.size
  claim result.size == survivors.size and every seat, nests in result { nests <= survivors[seat] }
  claim every seat, ground in grounds {
    result[seat]
      == take_up_to(sites.on(ground), only_on(ground, grounds, survivors), line, lot)[seat]
  }

  claim every ground: Ground {
    total_on(ground, grounds, result) == min(sites.on(ground), total_on(ground, grounds, survivors))
  }

  claim every seat, ground in grounds {
    crowd = total_on(ground, grounds, survivors)
    crowd == 0
      or is_rounded_share(result[seat], min(sites.on(ground), crowd), survivors[seat], crowd)
  }

  claim never panics
  claim terminates

  lawn = take_up_to(sites.lawn, only_on(:lawn, grounds, survivors), line, lot)
  flowerbed = take_up_to(sites.flowerbed, only_on(:flowerbed, grounds, survivors), line, lot)
  patio = take_up_to(sites.patio, only_on(:patio, grounds, survivors), line, lot)
  settled = List.filled_by(survivors.size, seat => match grounds[seat] {
    :lawn => lawn[seat]
    :flowerbed => flowerbed[seat]
    :patio => patio[seat]
  })

  // Each ground's nests add up to its part of the total.
  proof part_adds_up(lawn, :lawn, grounds, settled, settled.size)
  proof part_adds_up(flowerbed, :flowerbed, grounds, settled, settled.size)
  proof part_adds_up(patio, :patio, grounds, settled, settled.size)
  settled
}

// The counts of the colonies that chose this ground, with nothing for the others.
fn only_on(ground: Ground, grounds: [Ground], counts: [Size]) -> List<Size> {
  require grounds.size == counts.size
  claim is_part_on(result, ground, grounds, counts)
  claim result.sum() == total_on(ground, grounds, counts) and result.sum() <= counts.sum()

  part = List.filled_by(counts.size, seat => if grounds[seat] == ground { counts[seat] } else { 0 })
  part
}

// Takes as many of the queens as the limit allows, from each colony in proportion.
fn take_up_to(limit: Size, queens: [Size], line: Line, lot: Size) -> List<Size> {
  proved require queens.sum() <= most_members
  require line.seats.size == queens.size
  claim result.size == queens.size and result.sum() == min(limit, queens.sum())
  claim every seat, taken in result { taken <= queens[seat] }
  claim every seat, taken in result {
    queens.sum() == 0
      or is_rounded_share(taken, min(limit, queens.sum()), queens[seat], queens.sum())
  }

  total: Int = queens.sum()
  line.by_seat(share_out(min(limit, total), line.in_order(queens), lot % max(total, 1)))
}

fn subtract(whole: [Size], part: [Size]) -> List<Size> {
  require whole.size == part.size and every i in 0..whole.size { part[i] <= whole[i] }
  claim result.size == whole.size and result.sum() == whole.sum() - part.sum()
  claim every i in 0..whole.size { result[i] == whole[i] - part[i] }

  var rest = List<Size>()
  for i, count in whole { rest.push(count - part[i]) }
  rest
}
