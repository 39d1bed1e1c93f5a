// The row of days across the top: your forecast for those to come, and the facts for those gone by.
// Each is a button that opens its page.
import icons { Icon }
import ../flight { Flight, Weather }
import ../game { Game }
import ../rivals { Prospect }
import ../week { DayNumber, Hint, day_names }

pub view Forecast(game: Game, on.open: DayNumber) {
  <ol class="forecast" aria-label="Your forecast">
    for day, prospect in game.your_forecast() key day {
      is_today = day == game.today and game.phase != :over
      <li class.today={is_today} class.flown={day < game.diary.size}>
        <button class="plain" aria-haspopup="dialog" on.click={on.open(day)}>
          <span class="name">
            {day_names[day][..3]}<span class="roomy">{day_names[day][3..]}</span>
          </span>
          if game.diary.get(day) is some(entry) {
            <FlownDay flight={entry.flight}/>
          } else {
            <DayToCome prospect={prospect} certain={game.certain_weather()}/>
          }
        </button>
      </li>
    }
  </ol>
}

view DayToCome(prospect: Prospect, certain: Weather?) {
  percent = match certain {
    some(:fine) => 100
    some(:rain) => 0
    none => prospect.hint.percent_fine
  }

  if certain is some(weather) {
    label = if weather == :fine { "Certainly fine" } else { "Certain rain" }
    <WeatherIcon weather={weather} class="certain" role="img" aria-label={label}/>
  } else {
    <HintIcon hint={prospect.hint}/>
  }
  <span class="chance">"{percent}%"<span class="roomy">" fine"</span></span>
  <span class="detail">"{prospect.gulls} gulls"</span>
}

view FlownDay(flight: Flight) {
  <WeatherIcon weather={flight.sky.weather}/>
  <span class="chance">
    if flight.sky.weather == :fine { "Fine" } else { "Rain" }
  </span>
  <span class="detail">"{flight.launched.sum()} flew"</span>
}

pub view HintIcon(hint: Hint) {
  <span class="weather {hint.name}" role="img" aria-label={hint.title}>
    match hint {
      :stormy => <Icon name={icons.cloud_lightning}/>
      :showery => <Icon name={icons.cloud_drizzle}/>
      :cloudy => <Icon name={icons.cloud}/>
      :bright => <Icon name={icons.cloud_sun}/>
      :sunny => <Icon name={icons.sun}/>
    }
  </span>
}

view WeatherIcon(weather: Weather, ...span) {
  <span class="weather {weather.name}" ...>
    <Icon name={if weather == :fine { icons.sun } else { icons.cloud_rain }}/>
  </span>
}
