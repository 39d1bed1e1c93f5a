// Deals a week: its weather, its gulls, and each colony's private forecast.
import random { Rng }
import ./colonies { colony_count }
import ./flight { Lots, Weather }

pub const day_count = 7
pub const queens_per_gull = 3
pub const last_week_number = 999_999
pub const day_names = ["Monday", "Tuesday", "Wednesday", "Thursday", "Friday", "Saturday", "Sunday"]

pub type WeekNumber = Int where 1 <= it <= last_week_number
pub type DayNumber = Int where 0 <= it < day_count
pub type Gulls = Int where 4 <= it <= 7

// `percent_fine` is how often a day with this hint turns out fine.
pub table Hint | title: Str | percent_fine: Int {
  stormy       | "Stormy"   | 10
  showery      | "Showery"  | 30
  cloudy       | "Cloudy"   | 50
  bright       | "Bright"   | 70
  sunny        | "Sunny"    | 90
}

// Everyone knows the gulls in advance. Each colony sees just one of the hints, and nobody sees the
// weather until the queens are out.
pub data Day { weather: Weather, gulls: Gulls, hints: [Hint; colony_count], lots: Lots }

pub data Week { number: WeekNumber, days: [Day; day_count] }

pub fn appetite(gulls: Gulls) -> Size { gulls * queens_per_gull }

// The same number always deals the same week.
pub fn deal(number: WeekNumber) -> Week {
  claim result.number == number
  claim 3 <= result.days.count(day => day.weather == :fine) <= 4

  var rng = random.new(number)

  // Three or four days are fine, so with no hint any one day is an even bet.
  fine_days = rng.between(3, 4)
  var weathers = List.filled_by(day_count, i => if i < fine_days { Weather.fine } else { :rain })
  prove weathers.count(it => it == :fine) == fine_days
  rng.shuffle(edit weathers)

  var days = [deal_day(edit rng, weathers[0]); day_count]
  for i in 1..day_count {
    invariant every done in 0..i { days[done].weather == weathers[done] }

    days[i] = deal_day(edit rng, weathers[i])
  }

  // These are drawn last, so that a link from before they were added deals the rest as it did.
  for i in 0..day_count {
    invariant every day in 0..day_count { days[day].weather == weathers[day] }

    days[i].lots.for_line = rng.below(1 << 48)
  }

  prove weathers.count(it => it == :fine) == fine_days
  Week { number, days }
}

fn deal_day(edit rng: Rng, weather: Weather) -> Day {
  claim result.weather == weather

  var hints = [Hint.cloudy; colony_count]
  for edit hint in hints { hint = deal_hint(edit rng, weather) }
  lots = Lots { for_line: 0, for_birds: rng.below(1 << 48), for_sites: rng.below(1 << 48) }
  Day { weather, gulls: rng.between(4, 7), hints, lots }
}

// A hint is dealt on fine and wet days in the ratio that it states, which makes it honest.
fn deal_hint(edit rng: Rng, weather: Weather) -> Hint {
  weights = Hint.all.map(hint => {
    F64(if weather == :fine { hint.percent_fine } else { 100 - hint.percent_fine })
  })

  Hint.all[rng.weighted(weights) else panic("every hint has some weight")]
}
