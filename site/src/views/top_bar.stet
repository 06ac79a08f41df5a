// The title, the time and the weather, and the buttons that run the clock.
import icons { Icon }
import ../dialogs
import ../game
import ../game_clock
import ../rules/calendar

pub view TopBar() {
  <header>
    <h1>"The Dunes Want In"</h1>
    if game.phase != :over {
      <p class="now">
        <strong>{calendar.label(game.current.tick)}</strong>
        <span>{game.current.weather().label()}</span>
      </p>
    }
    <div class="controls">
      if game.phase != :over { <LookAhead/> }
      if game.is_under_way { <ClockButtons/> }
      if game.phase == :getting_ready {
        <button
          class="icon ghost"
          aria-label="Other winds"
          data-tip="Deal a different week of winds"
          on.click={game_clock.start_new_season()}
        >
          <Icon name={icons.dices}/>
        </button>
      }
      <button
        class="icon ghost"
        aria-label="How to play"
        data-tip="How to play"
        data-tip-keys="?"
        on.click={dialogs.set_help(true)}
      >
        <Icon name={icons.circle_question_mark}/>
      </button>
    </div>
  </header>
}

view LookAhead() {
  <button
    class="ghost"
    aria-label="Tomorrow's wind"
    data-tip="See what the fences would do after dawn"
    data-tip-keys="T"
    aria-pressed={game.is_looking_ahead}
    disabled={not game.has_tomorrow}
    on.click={game.toggle_looking_ahead()}
  >
    <Icon name={icons.sunrise}/>
    <span class="wide-only">"Tomorrow's wind"</span>
  </button>
}

view ClockButtons() {
  live is_paused = game.phase == :paused
  live label = if @is_paused { "Resume" } else { "Pause" }

  <button
    class="icon"
    class.primary={@is_paused}
    aria-label={@label}
    data-tip={@label}
    data-tip-keys="P"
    autofocus
    on.click={game.play_or_pause()}
  >
    <Icon name={if @is_paused { icons.play } else { icons.pause }}/>
  </button>
  <button
    class="icon ghost"
    aria-label="Hurry"
    data-tip="Run three times as fast"
    data-tip-keys="H"
    aria-pressed={game_clock.is_hurrying}
    on.click={game_clock.toggle_hurry()}
  >
    <Icon name={icons.fast_forward}/>
  </button>
  <button
    class="icon ghost"
    aria-label="Restart the season"
    data-tip="Restart the season"
    on.click={dialogs.start_over()}
  >
    <Icon name={icons.rotate_ccw}/>
  </button>
}
