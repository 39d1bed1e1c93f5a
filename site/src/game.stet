// A week in play. Each day the scouts go out together, then the queens do, and then night falls.
import ./colonies { Colony, Queens, Scouts, colony_count, hand_size, site_count }
import ./flight { Flight, Sky, Weather, fly, is_drawn_by, total_on }
import ./grounds { Ground, Layout, Sites }
import ./rivals {
  Neighbor, Outlook, Prospect, choose_ground, choose_mark, choose_queens, choose_scouts,
}
import ./week { Day, DayNumber, Gulls, Hint, Week, appetite, day_count }

pub type Phase = scouting | launching | evening | over

// What you do. The rivals move at the same moment.
pub type Move = scout(Scouts, Ground) | launch(Queens, Ground) | sleep

// Where a colony's queens are now, and what its nests are worth.
pub data Tally {
  at_home: Queens = hand_size,
  eaten: Size = 0,
  stranded: Size = 0,
  nests: Size = 0,
  points: Size = 0,
}

// What everyone saw on a day that has been flown.
pub data Entry { scouts: List<Scouts>, marks: List<Ground?> = no_marks(), flight: Flight }
  where scouts.size == colony_count
    and marks.size == colony_count
    and flight.launched.size == colony_count

fn no_marks() -> List<Ground?> { List.filled(colony_count, none) }

// The week is private to this file, so that nothing else can peek at it while it's being played.
pub type Game {
  week: Week,
  pub readonly layout: Layout,
  pub readonly phase: Phase,
  pub readonly today: Size,
  pub readonly scouts: List<Scouts>,
  pub readonly marks: List<Ground?>,
  pub readonly your_ground: Ground,  // Where your choice stands, until a move changes it.
  pub readonly room: Sites,          // The free sites.
  pub readonly tallies: List<Tally>,
  pub readonly diary: List<Entry>,
}
  claim @today < day_count and @scouts.size == colony_count and @tallies.size == colony_count
  claim @diary.size == if @phase is :scouting | :launching { @today } else { @today + 1 }
  // Each morning starts with an empty pavement.
  claim if @phase == :scouting {
    every count in @scouts { count == 0 }
  }
  // A colony has marked a ground just if it has sent scouts.
  claim @marks.size == colony_count
  claim every seat, mark in @marks { (mark is none) == (@scouts[seat] == 0) }
  // In the morning, neither your choice nor anyone's mark is on a full ground.
  claim if @phase is :scouting | :launching {
    @room.on(@your_ground) > 0 and every mark in @marks {
      if mark is some(ground) { @room.on(ground) > 0 }
    }
  }
  claim if @phase == :scouting { @your_ground == @room.roomiest() }
  // No queen is ever made, lost or counted twice.
  claim every tally in @tallies {
    tally.at_home + tally.eaten + tally.stranded + tally.nests == hand_size
  }
  // A colony's tally is just what the diary says became of its queens.
  claim every seat, tally in @tallies {
    tally.at_home == 12 - @diary.sum(it => it.flight.launched[seat])
  }
  claim every seat, tally in @tallies { tally.eaten == @diary.sum(it => it.flight.eaten[seat]) }
  claim every seat, tally in @tallies {
    tally.stranded == @diary.sum(it => it.flight.stranded[seat])
  }
  claim every seat, tally in @tallies { tally.nests == @diary.sum(it => it.flight.settled[seat]) }
  claim @tallies.sum(tally => tally.nests) <= site_count
  claim @tallies.sum(tally => tally.nests) == nests_in(@diary)
  // Its points are just its nests' worth, on the grounds that it flew to.
  claim every seat, tally in @tallies {
    tally.points
      == @diary.sum(it => points_for(it.flight.settled[seat], @layout, it.flight.grounds[seat]))
  }
  claim every tally in @tallies {
    if @layout == :one_lawn {
      tally.points == tally.nests
    } else {
      2 * tally.nests <= tally.points <= 4 * tally.nests
    }
  }
  // No ground holds more nests than it has sites, since its room is never below zero.
  claim is_room_after(@diary, @layout, @room)
  claim @room.lawn + @room.flowerbed + @room.patio == site_count - nests_in(@diary)
  // Each flight had its own day's weather and lots, three queens' appetite for each of that day's
  // gulls, and all the sites that the days before it had left.
  claim every day, entry in @diary { entry.flight.sky.weather == @week.days[day].weather }
  claim every day, entry in @diary { is_drawn_by(entry.flight, @week.days[day].lots) }
  claim every day, entry in @diary { entry.flight.sky.appetite == 3 * @week.days[day].gulls }
  claim every day, entry in @diary {
    is_room_after(@diary[..day], @layout, entry.flight.sky.free_sites)
  }
  // No move deals another week, or rewrites a day that has been flown.
  claim every method {
    @week == old @week and @layout == old @layout and @diary.starts_with(old @diary)
  }

spec fn nests_in(diary: [Entry]) -> Int { diary.sum(entry => entry.flight.settled.sum()) }

spec fn is_room_after(diary: [Entry], layout: Layout, room: Sites) -> Bool {
  every ground: Ground {
    room.on(ground)
      == layout.sites.on(ground)
        - diary.sum(it => total_on(ground, it.flight.grounds, it.flight.settled))
  }
}

pub spec fn points_for(nests: Int, layout: Layout, ground: Ground) -> Int {
  if layout == :one_lawn { return nests }
  match ground {
    :lawn => 2 * nests
    :flowerbed => 3 * nests
    :patio => 4 * nests
  }
}

pub fn Game.new(take week: Week, layout: Layout = :one_lawn) -> Game {
  claim result.week == week and result.today == 0 and result.phase == :scouting
  claim result.layout == layout

  Game {
    week,
    layout,
    phase: :scouting,
    today: 0,
    scouts: List.filled(colony_count, 0),
    marks: no_marks(),
    your_ground: layout.sites.roomiest(),
    room: layout.sites,
    tallies: List.filled(colony_count, Tally {}),
    diary: [],
  }
}

// Returns false if the move isn't allowed now.
pub fn Game.play(edit self, move: Move) -> Bool {
  // A move has to be in turn and within your hand, and a full ground can't be chosen.
  claim if move is :scout(_, ground) {
    result == (old @phase == :scouting and (old @room).on(ground) > 0)
  }

  claim if move is :launch(count, ground) {
    result
      == (old @phase == :launching
        and count <= (old @tallies)[0].at_home
        and (old @room).on(ground) > 0)
  }

  claim if move is :sleep { result == (old @phase == :evening) }
  claim result or identical(self, old self)
  claim never panics
  claim terminates

  // You send the scouts that you chose, and the rivals choose from how things stood before that.
  claim if result and move is :scout(yours, chosen) {
    identical(self, Game {
      ..old self,
      phase: :launching,
      scouts: @scouts,
      marks: @marks,
      your_ground: chosen,
    })
      and every colony: Colony {
        @scouts[colony.seat()]
          == if colony == :you { yours } else { choose_scouts((old self).outlook(colony)) }
      }
  }

  claim if result and move is :scout(_, chosen) {
    every colony: Colony {
      @scouts[colony.seat()] == 0
        or @marks[colony.seat()]
          == if colony == :you { chosen } else { choose_mark((old self).outlook(colony)) }
    }
  }

  // The same goes for the queens, whose flight goes into the diary with the morning's scouts.
  claim if result and move is :launch(yours, _) {
    @phase == :evening
      and @today == old @today
      and @scouts == old @scouts
      and @diary[@today].scouts == old @scouts
      and every colony: Colony {
        @diary[@today].flight.launched[colony.seat()]
          == if colony == :you { yours } else { choose_queens((old self).outlook(colony)) }
      }
  }

  // So a rival's ground owes nothing to where you launch, or how many. And nobody's is full.
  claim if result and move is :launch(_, chosen) {
    @diary[@today].marks == old @marks and every colony: Colony {
      @diary[@today].flight.grounds[colony.seat()]
        == if colony == :you {
          chosen
        } else {
          choose_ground((old self).outlook(colony), (old @marks)[colony.seat()])
        }
    }
  }

  claim if result and move is :launch(_, _) {
    every ground in @diary[@today].flight.grounds { (old @room).on(ground) > 0 }
  }

  // They fly into the gulls and the free sites that you were shown.
  claim if result and move is :launch(_, _) {
    @diary[@today].flight.sky.appetite == 3 * (old self).gulls()
      and @diary[@today].flight.sky.free_sites == old @room
  }

  // A night moves no queen. It brings the next morning, unless the week is spent.
  claim if result and move is :sleep {
    @tallies == old @tallies
      and @diary == old @diary
      and if is_spent(old self) {
        @phase == :over and @today == old @today
      } else {
        @phase == :scouting and @today == old @today + 1
      }
  }

  if not @allows(move) { return false }
  match move {
    :scout(count, ground) => @send_scouts(count, ground)
    :launch(count, ground) => @launch(count, ground)
    :sleep => @sleep()
  }

  true
}

// The week ends on Sunday, or when the sites or the queens run out.
spec fn is_spent(game: Game) -> Bool {
  game.today == 6
    or nests_in(game.diary) == 40
    or every tally in game.tallies { tally.at_home == 0 }
}

fn Game.allows(self, move: Move) -> Bool {
  match move {
    :scout(_, ground) => @phase == :scouting and @room.on(ground) > 0
    :launch(count, ground) =>
      @phase == :launching and count <= @tally(:you).at_home and @room.on(ground) > 0
    :sleep => @phase == :evening
  }
}

fn Game.send_scouts(edit self, yours: Scouts, ground: Ground) {
  require @phase == :scouting and @room.on(ground) > 0

  scouts = Colony.all.map(colony => {
    Scouts(if colony == :you { yours } else { choose_scouts(@outlook(colony)) })
  })

  @marks = Colony.all.map(colony => {
    mark = if colony == :you { ground } else { choose_mark(@outlook(colony)) }
    if scouts[colony.seat()] > 0 { some(mark) } else { none }
  })

  @scouts = scouts
  @your_ground = ground
  @phase = :launching
}

fn Game.launch(edit self, yours: Queens, ground: Ground) {
  require @phase == :launching and yours <= @tally(:you).at_home and @room.on(ground) > 0

  launched = Colony.all.map(colony => {
    Size(if colony == :you { yours } else { choose_queens(@outlook(colony)) })
  })

  grounds = Colony.all.map(colony => {
    if colony == :you { ground } else { choose_ground(@outlook(colony), @marks[colony.seat()]) }
  })

  flight = fly(launched, grounds, @sky(), @week.days[@today].lots)
  @tallies =
    List.filled_by(colony_count, seat => tally_after(@tallies[seat], flight, seat, @layout))
  @room = flight.sites_left()
  @diary.push(Entry { scouts: @scouts, marks: @marks, flight })
  @phase = :evening
}

fn Game.sky(self) -> Sky {
  day = @week.days[@today]
  Sky { weather: day.weather, appetite: appetite(day.gulls), free_sites: @room }
}

fn tally_after(tally: Tally, flight: Flight, seat: Int, layout: Layout) -> Tally {
  require 0 <= seat < flight.launched.size and flight.launched[seat] <= tally.at_home
  require tally.at_home + tally.eaten + tally.stranded + tally.nests == hand_size

  Tally {
    at_home: tally.at_home - flight.launched[seat],
    eaten: tally.eaten + flight.eaten[seat],
    stranded: tally.stranded + flight.stranded[seat],
    nests: tally.nests + flight.settled[seat],
    points: tally.points + flight.points(seat, layout),
  }
}

fn Game.sleep(edit self) {
  require @phase == :evening

  if @is_last_day() {
    @phase = :over
    return
  }

  @today += 1
  @scouts = List.filled(colony_count, 0)
  @marks = no_marks()
  @your_ground = @room.roomiest()
  @phase = :scouting
}

// The week ends early once nothing could change the map.
pub fn Game.is_last_day(self) -> Bool {
  claim result == is_spent(self)

  @today == day_count - 1 or @free_sites() == 0 or @tallies.all(tally => tally.at_home == 0)
}

pub fn Game.tally(self, colony: Colony) -> Tally {
  claim result.nests == @diary.sum(entry => entry.flight.settled[colony.seat()])

  @tallies[colony.seat()]
}

pub fn Game.gulls(self) -> Gulls { @week.days[@today].gulls }

pub fn Game.free_sites(self) -> Size {
  claim result == 40 - nests_in(@diary)
  claim never panics

  site_count - @tallies.sum(tally => tally.nests)
}

// A colony's own view of each day of the week.
fn Game.forecast(self, colony: Colony) -> List<Prospect> {
  @week.days.map(day => Prospect { hint: day.hints[colony.seat()], gulls: day.gulls })
}

// Whether these are the colony's own hints, with the gulls, for `first_day` and every day after it.
spec fn is_own_forecast(seen: [Prospect], week: Week, colony: Colony, first_day: Int) -> Bool {
  seen.size == day_count - first_day and every day in first_day..day_count {
    seen[day - first_day].hint == week.days[day].hints[colony.seat()]
      and seen[day - first_day].gulls == week.days[day].gulls
  }
}

pub fn Game.your_forecast(self) -> List<Prospect> {
  claim is_own_forecast(result, @week, :you, 0)

  @forecast(:you)
}

// The weather of every day that's left, if those that have been flown settle it. A week has at most
// four days of either kind.
pub fn Game.certain_weather(self) -> Weather? {
  // The answer depends on the diary alone, so it gives away nothing that you haven't seen.
  claim (result == :rain) == (@diary.count(it => it.flight.sky.weather == :fine) >= 4)
  claim (result == :fine) == (@diary.count(it => it.flight.sky.weather == :rain) >= 4)

  // It's never wrong.
  claim if @has_usual_weather() and result is some(weather) {
    every day in @diary.size..day_count { @week.days[day].weather == weather }
  }

  proof four_days_settle_the_rest(@week, @diary)
  if @days_of(:fine) >= 4 { return Weather.rain }
  if @days_of(:rain) >= 4 { Weather.fine } else { none }
}

// This is a lemma only because it's slow to prove among all of a Game's other claims.
proof fn four_days_settle_the_rest(week: Week, diary: [Entry]) {
  require diary.size <= day_count
  require every day, entry in diary { entry.flight.sky.weather == week.days[day].weather }
  claim every day in diary.size..day_count {
    if 3 <= week.days.count(it => it.weather == :fine) <= 4 {
      if week.days[day].weather == :fine {
        diary.count(it => it.flight.sky.weather == :fine) < 4
      } else {
        diary.count(it => it.flight.sky.weather == :rain) < 4
      }
    }
  }

  prove every flown in 0..=diary.size {
    fine = week.days[..flown].count(it => it.weather == :fine)
    diary[..flown].count(it => it.flight.sky.weather == :fine) == fine
      and diary[..flown].count(it => it.flight.sky.weather == :rain) == flown - fine
  }
}

// This holds of every game that the page shows, as Save.replay claims.
pub spec fn Game.has_usual_weather(self) -> Bool {
  3 <= @week.days.count(day => day.weather == :fine) <= 4
}

fn Game.days_of(self, weather: Weather) -> Size {
  @diary.count(entry => entry.flight.sky.weather == weather)
}

// Everyone's forecasts are turned face up when the game is over.
pub fn Game.revealed_week(self) -> Week? {
  claim (result is none) == (@phase != :over)
  claim if result is some(week) { week == @week }

  if @phase == :over { @week } else { none }
}

// One day's are turned face up sooner, once it has been flown.
pub fn Game.revealed_day(self, day: DayNumber) -> Day? {
  claim (result is none) == (day >= @diary.size and @phase != :over)
  claim if result is some(dealt) { dealt == @week.days[day] }

  if day < @diary.size or @phase == :over { @week.days[day] } else { none }
}

// What a colony was told about a day, for claims to compare with. No code can call it.
pub spec fn Game.dealt_hint(self, day: DayNumber, colony: Colony) -> Hint {
  @week.days[day].hints[colony.seat()]
}

fn Game.outlook(self, colony: Colony) -> Outlook {
  // `rivals_cannot_peek` says that a rival knows no more than it should, and these say no less.
  claim result.colony == colony and result.queens == @tallies[colony.seat()].at_home
  claim is_own_forecast([result.today] + result.days_ahead, @week, colony, @today)
  claim result.layout == @layout and result.free_sites == @room
  claim result.neighbors.size == colony_count - 1
  claim every other: Colony {
    if other.seat() < colony.seat() { result.neighbors[other.seat()] == @neighbor(other) }
  }

  claim every other: Colony {
    if other.seat() > colony.seat() { result.neighbors[other.seat() - 1] == @neighbor(other) }
  }

  forecast = @forecast(colony)
  Outlook {
    colony,
    queens: @tally(colony).at_home,
    today: forecast[@today],
    days_ahead: forecast[@today + 1..],
    neighbors: Colony.all.filter(other => other != colony).map(other => @neighbor(other)),
    layout: @layout,
    free_sites: @room,
  }
}

pub fn Game.neighbor(self, colony: Colony) -> Neighbor {
  spec seat = colony.seat()
  claim result.queens == @tallies[seat].at_home and result.scouts == @scouts[seat]
  claim result.mark == @marks[seat]
  claim result.bluffs == @diary.count(entry => entry.is_bluff(colony))

  Neighbor {
    queens: @tally(colony).at_home,
    scouts: @scouts[colony.seat()],
    mark: @marks[colony.seat()],
    bluffs: @diary.count(entry => entry.is_bluff(colony)),
  }
}

// A colony is caught bluffing if others fly, and it launches fewer queens than it sent scouts, or
// launches at a ground other than the one that they marked.
pub fn Entry.is_bluff(self, colony: Colony) -> Bool {
  spec own = colony.seat()
  spec went_elsewhere =
    @flight.launched[own] > 0 and @marks[own] is not none and @marks[own] != @flight.grounds[own]
  claim result
    == ((@flight.launched[own] < @scouts[own] or went_elsewhere)
      and any other: Colony { other != colony and @flight.launched[other.seat()] > 0 })

  seat = colony.seat()
  launched = @flight.launched[seat]
  has_strayed = launched > 0 and @marks[seat] is some(mark) and mark != @flight.grounds[seat]
  (launched < @scouts[seat] or has_strayed) and @flight.launched.sum() > launched
}

// Deal a rival the same forecast in a week with any other weather, lots and hints for the others,
// and it can't tell the difference.
pub proof fn rivals_cannot_peek(game: Game, other: Game, rival: Colony) {
  require game.today == other.today and game.scouts == other.scouts
  require game.layout == other.layout and game.marks == other.marks
  require game.tallies == other.tallies and game.diary == other.diary
  require every i in 0..day_count {
    game.week.days[i].gulls == other.week.days[i].gulls
      and game.week.days[i].hints[rival.seat()] == other.week.days[i].hints[rival.seat()]
  }

  claim game.outlook(rival) == other.outlook(rival)
}
