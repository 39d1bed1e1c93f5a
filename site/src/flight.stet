// What becomes of the queens that are launched on one day.
import ./grounds { Ground, Layout, Sites, worth }
import ./line { Line }
import ./shares { is_rounded_share, most_members, portion, share_out, shares_average_out }

pub type Weather = fine | rain

// What the queens fly into. `appetite` is the most that the birds will eat.
pub data Sky { weather: Weather, appetite: Size, free_sites: Sites }

// Three large random numbers, which settle who gets the odd ones when a share isn't whole.
pub data Lots { for_line: Size, for_birds: Size, for_sites: Size }

// Each list has an item for each colony, in the order that their launches were given.
pub type Flight {
  pub readonly sky: Sky,
  pub readonly launched: List<Size>,
  pub readonly grounds: List<Ground>,
  pub readonly eaten: List<Size>,
  pub readonly stranded: List<Size>,
  pub readonly settled: List<Size>,
}
  claim @eaten.size == @launched.size and @stranded.size == @launched.size
  claim @settled.size == @launched.size and @grounds.size == @launched.size
  // Every launched queen is counted exactly once.
  claim every seat in 0..@launched.size {
    @launched[seat] == @eaten[seat] + @stranded[seat] + @settled[seat]
  }
  // The birds never eat beyond their limit, and no site is settled twice.
  claim @eaten.sum() <= @sky.appetite
  claim every ground: Ground {
    total_on(ground, @grounds, @settled) <= @sky.free_sites.on(ground)
  }
  // Every nest is on one of the grounds.
  claim @settled.sum()
    == total_on(:lawn, @grounds, @settled)
      + total_on(:flowerbed, @grounds, @settled)
      + total_on(:patio, @grounds, @settled)
  // Rain grounds everyone.
  claim if @sky.weather == :rain { @eaten.sum() == 0 and @settled.sum() == 0 }
  // On a fine day the birds eat their fill, and then the survivors take all the sites that they can
  // on the ground that they chose.
  claim if @sky.weather == :fine { @eaten.sum() == min(@sky.appetite, @launched.sum()) }
  claim every ground: Ground {
    survivors = total_on(ground, @grounds, @launched) - total_on(ground, @grounds, @eaten)
    @sky.weather == :rain
      or total_on(ground, @grounds, @settled) == min(@sky.free_sites.on(ground), survivors)
  }
  // Each colony's losses are its exact share of the whole sky's, rounded up or down, and its nests
  // are likewise its share of its own ground's.
  claim every seat in 0..@launched.size {
    @launched.sum() == 0
      or is_rounded_share(@eaten[seat], @eaten.sum(), @launched[seat], @launched.sum())
  }
  claim every seat, ground in @grounds {
    survivors = total_on(ground, @grounds, @launched) - total_on(ground, @grounds, @eaten)
    survivors == 0
      or is_rounded_share(
        @settled[seat],
        total_on(ground, @grounds, @settled),
        @launched[seat] - @eaten[seat],
        survivors,
      )
  }

// Adds up the counts of the colonies that chose this ground.
pub spec fn total_on(ground: Ground, grounds: [Ground], counts: [Size]) -> Int {
  total_before(counts.size, ground, grounds, counts)
}

spec fn total_before(seat: Int, ground: Ground, grounds: [Ground], counts: [Size]) -> Int {
  claim result >= 0

  if seat <= 0 or seat > grounds.size or seat > counts.size { return 0 }
  total_before(seat - 1, ground, grounds, counts)
    + if grounds[seat - 1] == ground { counts[seat - 1] } else { 0 }
}

// The colonies leave their seats for a line that's drawn by lot, so no seat has any part in it.
pub fn fly(launched: [Size], grounds: [Ground], sky: Sky, lots: Lots) -> Flight {
  proved require launched.sum() <= most_members and grounds.size == launched.size
  claim result.launched == launched and result.grounds == grounds and result.sky == sky
  claim never panics
  claim terminates

  line = Line(launched.size, lots.for_line)
  is_fine = sky.weather == :fine
  eaten = take_up_to(if is_fine { sky.appetite } else { 0 }, launched, line, lots.for_birds)
  survivors = subtract(launched, eaten)
  sites = if is_fine { sky.free_sites } else { Sites {} }
  settled = land(survivors, grounds, sites, line, lots.for_sites)
  proof grounds_add_up(grounds, settled, settled.size)
  proof totals_subtract(grounds, launched, eaten, survivors, launched.size)
  Flight { sky, launched, grounds, eaten, stranded: subtract(survivors, settled), settled }
}

// What a colony's new nests are worth.
pub fn Flight.points(self, seat: Int, layout: Layout) -> Size {
  @settled[seat] * worth(layout, @grounds[seat])
}

pub fn Flight.sites_left(self) -> Sites {
  claim every ground: Ground {
    result.on(ground) == @sky.free_sites.on(ground) - total_on(ground, @grounds, @settled)
  }

  claim never panics
  claim terminates

  Sites { lawn: @left_on(:lawn), flowerbed: @left_on(:flowerbed), patio: @left_on(:patio) }
}

fn Flight.left_on(self, ground: Ground) -> Size {
  @sky.free_sites.on(ground) - only_on(ground, @grounds, @settled).sum()
}

// Whether this is the flight that these lots give.
pub spec fn is_drawn_by(flight: Flight, lots: Lots) -> Bool {
  flight.launched.sum() <= most_members
    and flight == fly(flight.launched, flight.grounds, flight.sky, lots)
}

// Shares each ground's sites among the survivors that chose it, and gives each colony's nests.
fn land(survivors: [Size], grounds: [Ground], sites: Sites, line: Line, lot: Size) -> List<Size> {
  proved require survivors.sum() <= most_members
  require grounds.size == survivors.size and line.seats.size == survivors.size
  claim result.size == survivors.size and every seat, nests in result { nests <= survivors[seat] }
  claim every seat, ground in grounds {
    result[seat]
      == take_up_to(sites.on(ground), only_on(ground, grounds, survivors), line, lot)[seat]
  }

  claim every ground: Ground {
    total_on(ground, grounds, result) == min(sites.on(ground), total_on(ground, grounds, survivors))
  }

  claim every seat, ground in grounds {
    crowd = total_on(ground, grounds, survivors)
    crowd == 0
      or is_rounded_share(result[seat], min(sites.on(ground), crowd), survivors[seat], crowd)
  }

  claim never panics
  claim terminates

  lawn = take_up_to(sites.lawn, only_on(:lawn, grounds, survivors), line, lot)
  flowerbed = take_up_to(sites.flowerbed, only_on(:flowerbed, grounds, survivors), line, lot)
  patio = take_up_to(sites.patio, only_on(:patio, grounds, survivors), line, lot)
  settled = List.filled_by(survivors.size, seat => match grounds[seat] {
    :lawn => lawn[seat]
    :flowerbed => flowerbed[seat]
    :patio => patio[seat]
  })

  proof part_adds_up(lawn, :lawn, grounds, settled, settled.size)
  proof part_adds_up(flowerbed, :flowerbed, grounds, settled, settled.size)
  proof part_adds_up(patio, :patio, grounds, settled, settled.size)
  settled
}

// The counts of the colonies that chose this ground, with nothing for the others.
fn only_on(ground: Ground, grounds: [Ground], counts: [Size]) -> List<Size> {
  require grounds.size == counts.size
  claim is_part_on(result, ground, grounds, counts)
  claim result.sum() == total_on(ground, grounds, counts) and result.sum() <= counts.sum()

  part = List.filled_by(counts.size, seat => if grounds[seat] == ground { counts[seat] } else { 0 })
  proof part_adds_up(part, ground, grounds, counts, counts.size)
  proof grounds_add_up(grounds, counts, counts.size)
  part
}

spec fn is_part_on(part: [Size], ground: Ground, grounds: [Ground], counts: [Size]) -> Bool {
  part.size == counts.size and grounds.size == counts.size and every seat, count in part {
    count == if grounds[seat] == ground { counts[seat] } else { 0 }
  }
}

// Takes as many of the queens as the limit allows, from each colony in proportion.
fn take_up_to(limit: Size, queens: [Size], line: Line, lot: Size) -> List<Size> {
  proved require queens.sum() <= most_members
  require line.seats.size == queens.size
  claim result.size == queens.size and result.sum() == min(limit, queens.sum())
  claim every seat, taken in result { taken <= queens[seat] }
  claim every seat, taken in result {
    queens.sum() == 0
      or is_rounded_share(taken, min(limit, queens.sum()), queens[seat], queens.sum())
  }

  total: Int = queens.sum()
  line.by_seat(share_out(min(limit, total), line.in_order(queens), lot % max(total, 1)))
}

fn subtract(whole: [Size], part: [Size]) -> List<Size> {
  require whole.size == part.size and every i in 0..whole.size { part[i] <= whole[i] }
  claim result.size == whole.size and result.sum() == whole.sum() - part.sum()
  claim every i in 0..whole.size { result[i] == whole[i] - part[i] }

  var rest = List<Size>()
  for i, count in whole { rest.push(count - part[i]) }
  rest
}

// The next three are facts about totals, which are proved a seat at a time.
proof fn part_adds_up(part: [Size], ground: Ground, grounds: [Ground], counts: [Size], seat: Int) {
  require is_part_on(part, ground, grounds, counts) and 0 <= seat <= counts.size
  claim part[..seat].sum() == total_before(seat, ground, grounds, counts)

  if seat > 0 { part_adds_up(part, ground, grounds, counts, seat - 1) }
}

proof fn grounds_add_up(grounds: [Ground], counts: [Size], seat: Int) {
  require grounds.size == counts.size and 0 <= seat <= counts.size
  claim counts[..seat].sum()
    == total_before(seat, :lawn, grounds, counts)
      + total_before(seat, :flowerbed, grounds, counts)
      + total_before(seat, :patio, grounds, counts)

  if seat > 0 { grounds_add_up(grounds, counts, seat - 1) }
}

proof fn totals_subtract(grounds: [Ground], whole: [Size], part: [Size], rest: [Size], seat: Int) {
  require 0 <= seat <= grounds.size and grounds.size == whole.size
  require part.size == whole.size and rest.size == whole.size
  require every i in 0..whole.size { rest[i] == whole[i] - part[i] }
  claim every ground: Ground {
    total_before(seat, ground, grounds, rest)
      == total_before(seat, ground, grounds, whole) - total_before(seat, ground, grounds, part)
  }

  if seat > 0 { totals_subtract(grounds, whole, part, rest, seat - 1) }
}

// Averaged over every lot, `take_up_to` takes exactly a colony's share, wherever it sits.
proof fn takings_average_out(takings: [Size], limit: Size, queens: [Size], line: Line, seat: Int) {
  require 0 <= seat < queens.size and line.seats.size == queens.size
  require 0 < queens.sum() <= most_members and takings.size == queens.sum()
  require every lot, taken in takings { taken == take_up_to(limit, queens, line, lot)[seat] }
  claim takings.sum() == min(limit, queens.sum()) * queens[seat]

  // The line is the same for every lot, so the colony always has the same queens ahead of it.
  ahead = line.in_order(queens)[..line.place_of(seat)].sum()
  shares_average_out(takings, min(limit, queens.sum()), ahead, queens[seat])
}

// Fly the same queens once for each way that the birds' lot can fall, and on average a colony loses
// exactly its share of all that are eaten. Neither its seat nor its ground makes any difference.
pub proof fn losses_favor_no_seat(
  flights: [Flight],
  launched: [Size],
  grounds: [Ground],
  sky: Sky,
  lots: Lots,
  seat: Int,
) {
  require 0 <= seat < launched.size and 0 < launched.sum() <= most_members
  require flights.size == launched.sum() and grounds.size == launched.size
  require every for_birds, flight in flights {
    flight == fly(launched, grounds, sky, Lots { ..lots, for_birds })
  }

  claim flights.sum(flight => flight.eaten[seat]) == flights[0].eaten.sum() * launched[seat]

  line = Line(launched.size, lots.for_line)
  limit = if sky.weather == :fine { sky.appetite } else { 0 }
  prove every lot, flight in flights { flight.eaten == take_up_to(limit, launched, line, lot) }
  takings_average_out(flights.map(flight => flight.eaten[seat]), limit, launched, line, seat)
}

// Likewise for the sites' lot, a colony's survivors get exactly their share of the nests on their
// ground.
pub proof fn nests_favor_no_seat(
  flights: [Flight],
  launched: [Size],
  grounds: [Ground],
  sky: Sky,
  lots: Lots,
  seat: Int,
) {
  require 0 <= seat < launched.size and launched.sum() <= most_members
  require flights.size > 0 and grounds.size == launched.size
  require flights.size
    == total_on(grounds[seat], grounds, launched)
      - total_on(grounds[seat], grounds, flights[0].eaten)
  require every for_sites, flight in flights {
    flight == fly(launched, grounds, sky, Lots { ..lots, for_sites })
  }

  claim flights.sum(flight => flight.settled[seat])
    == total_on(grounds[seat], grounds, flights[0].settled)
      * (launched[seat] - flights[0].eaten[seat])

  line = Line(launched.size, lots.for_line)
  sites = if sky.weather == :fine { sky.free_sites } else { Sites {} }
  eaten =
    take_up_to(if sky.weather == :fine { sky.appetite } else { 0 }, launched, line, lots.for_birds)
  prove every lot in 0..flights.size { flights[lot].eaten == eaten }
  survivors = subtract(launched, eaten)
  totals_subtract(grounds, launched, eaten, survivors, launched.size)
  prove every lot, flight in flights {
    flight.settled == land(survivors, grounds, sites, line, lot)
  }

  (limit, crowd) = (sites.on(grounds[seat]), only_on(grounds[seat], grounds, survivors))
  prove every lot, flight in flights {
    flight.settled[seat] == take_up_to(limit, crowd, line, lot)[seat]
  }

  prove total_on(grounds[seat], grounds, flights[0].settled) == min(limit, crowd.sum())
  prove crowd[seat] == launched[seat] - flights[0].eaten[seat]
  takings_average_out(flights.map(flight => flight.settled[seat]), limit, crowd, line, seat)
}

// Seat the colonies in any other way. If the lot for the line stands them in the same order as
// before, each has just the losses and nests that it had. So as long as every order is as likely,
// so is every result, and no seat has a better chance of winning.
pub proof fn seats_make_no_difference(
  launched: [Size],
  grounds: [Ground],
  reseated: [Size],
  new_grounds: [Ground],
  sky: Sky,
  lots: Lots,
  for_line: Size,
) {
  spec line = Line(launched.size, lots.for_line)
  spec new_line = Line(reseated.size, for_line)

  require launched.sum() <= most_members and reseated.sum() <= most_members
  require grounds.size == launched.size and new_grounds.size == reseated.size
  require line.in_order(launched) == new_line.in_order(reseated)
  require every place, seat in line.seats { grounds[seat] == new_grounds[new_line.seats[place]] }

  spec before = fly(launched, grounds, sky, lots)
  spec after = fly(reseated, new_grounds, sky, Lots { ..lots, for_line })
  claim every place in 0..launched.size {
    (seat, new_seat) = (line.seats[place], new_line.seats[place])
    before.eaten[seat] == after.eaten[new_seat] and before.settled[seat] == after.settled[new_seat]
  }

  // First the same colonies lose the same queens, and then each ground goes the same way.
  is_fine = sky.weather == :fine
  prove every place in 0..launched.size {
    line.in_order(launched)[place] == new_line.in_order(reseated)[place]
  }

  takings_match(
    if is_fine { sky.appetite } else { 0 },
    launched,
    line,
    reseated,
    new_line,
    lots.for_birds,
  )
  prove are_alike(before.eaten, line, after.eaten, new_line)
  (survivors, new_survivors) = (subtract(launched, before.eaten), subtract(reseated, after.eaten))
  sites = if is_fine { sky.free_sites } else { Sites {} }
  landings_match(
    survivors, grounds, line, new_survivors, new_grounds, new_line, sites, lots.for_sites,
  )
}

// Whether each place in the two lines has the same count.
spec fn are_alike(counts: [Size], line: Line, others: [Size], new_line: Line) -> Bool {
  counts.size == line.seats.size
    and others.size == counts.size
    and new_line.seats.size == counts.size
    and every place in 0..counts.size { counts[line.seats[place]] == others[new_line.seats[place]] }
}

proof fn takings_match(
  limit: Size,
  queens: [Size],
  line: Line,
  others: [Size],
  new_line: Line,
  lot: Size,
) {
  require are_alike(queens, line, others, new_line)
  require queens.sum() <= most_members and others.sum() <= most_members
  claim are_alike(
    take_up_to(limit, queens, line, lot),
    line,
    take_up_to(limit, others, new_line, lot),
    new_line,
  )

  prove line.in_order(queens) == new_line.in_order(others)
  prove queens.sum() == others.sum()
  prove every place in 0..queens.size {
    line.place_of(line.seats[place]) == place and new_line.place_of(new_line.seats[place]) == place
  }
}

proof fn landings_match(
  survivors: [Size],
  grounds: [Ground],
  line: Line,
  others: [Size],
  new_grounds: [Ground],
  new_line: Line,
  sites: Sites,
  lot: Size,
) {
  require are_alike(survivors, line, others, new_line)
  require survivors.sum() <= most_members and others.sum() <= most_members
  require grounds.size == survivors.size and new_grounds.size == others.size
  require every place, seat in line.seats { grounds[seat] == new_grounds[new_line.seats[place]] }
  claim are_alike(
    land(survivors, grounds, sites, line, lot),
    line,
    land(others, new_grounds, sites, new_line, lot),
    new_line,
  )

  prove every ground: Ground {
    are_alike(
      only_on(ground, grounds, survivors),
      line,
      only_on(ground, new_grounds, others),
      new_line,
    )
  }

  prove every ground: Ground {
    are_alike(
      take_up_to(sites.on(ground), only_on(ground, grounds, survivors), line, lot),
      line,
      take_up_to(sites.on(ground), only_on(ground, new_grounds, others), new_line, lot),
      new_line,
    )
  } by {
    (crowd, new_crowd) = (only_on(ground, grounds, survivors), only_on(ground, new_grounds, others))
    takings_match(sites.on(ground), crowd, line, new_crowd, new_line, lot)
  }
}
