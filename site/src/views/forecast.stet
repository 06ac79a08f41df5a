// The week's winds, with today's filling up as it passes.
import icons { Icon }
import ../game
import ../rules/calendar { ticks_per_day }

pub view Forecast() {
  live today = game.current.day()
  live percent_gone = min((game.current.tick - @today * ticks_per_day) * 100 / ticks_per_day, 100)
  live days = game.current.forecast

  <ol aria-label="Forecast">
    for day, weather in @days key day {
      <li
        class={weather.strength.name}
        class.past={day < @today}
        aria-current={if day == @today { "date" }}
        aria-label="Day {day + 1}: {weather.label()}"
      >
        <Icon name={icons.arrow_big_up} style.rotate="{Int(weather.toward) * 45}deg"/>
        <span>
          <small>"Day {day + 1}"</small>
          <b>{weather.strength.label}</b>
        </span>
        if day == @today { <i style.width="{@percent_gone}%"></i> }
      </li>
    }
  </ol>
}
