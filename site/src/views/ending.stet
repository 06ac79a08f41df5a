// How the season went, and the controls for its time-lapse.
import icons { Icon }
import ../game
import ../game_clock
import ../kept
import ../left_alone
import ../rules/calendar
import ../rules/guest_book { stars_to_be_had, total_turned_back }
import ../rules/margin { title_for }
import ../rules/register { guest_count }
import ../time_lapse
import ./margin_badge { Margin }
import ./seasons_kept { SeasonsKept }

pub view Verdict() {
  live season = game.current
  live turned_back = total_turned_back(@season.register.departures)
  live title = left_alone.stars.map(alone => title_for(game.stars, alone))

  // The season ends by itself, so these buttons may appear under a pointer that's still sweeping.
  var is_too_soon = true

  task let_the_player_notice {
    await sleep(2s)
    @is_too_soon = false
  }

  <section class="panel" aria-label="How the season went">
    <hgroup>
      <p>"Season {@season.number}: {game.stars} stars of {stars_to_be_had}"</p>
      <h2 tabindex="-1" autofocus>
        if @title is some(title) { "“{title.words}”" } else { "The season is over" }
      </h2>
    </hgroup>
    <dl class="measures">
      if left_alone.inn is some(inn) and left_alone.margin is some(stars) {
        <Figure label="Stars left alone" number={inn.stars()}/>
        <div><dt>"Your margin"</dt><dd><Margin stars={stars}/></dd></div>
        <Figure label="Turned back left alone" number={total_turned_back(inn.departures)}/>
      }
      if not kept.is_loading and kept.best_here is some(best) {
        <Figure label="Best in these winds" number={best}/>
      }
    </dl>
    <dl class="totals">
      <Figure label="Guests who stayed" number={guest_count - @turned_back}/>
      <Figure label="Turned back" number={@turned_back}/>
      <Figure label="Most stars yet" number={kept.best_score}/>
      <Figure label="Slabs blown in" number={@season.sand.blown_in}/>
      <Figure label="Blown out" number={@season.sand.blown_out}/>
      <Figure label="Swept by hand" number={@season.broom.swept}/>
    </dl>
    <div class="again">
      <button class="primary" disabled={@is_too_soon} on.click={game_clock.start_new_season()}>
        "New season"
      </button>
      <button disabled={@is_too_soon} on.click={game_clock.start_season(@season.number)}>
        "Same winds again"
      </button>
      <SeasonsKept disabled={@is_too_soon}/>
    </div>
  </section>
}

view Figure(label: Str, number: Int) {
  <div><dt>{label}</dt><dd>{number.with_commas()}</dd></div>
}

pub view TimeLapse() {
  live label = if time_lapse.is_playing { "Pause the time-lapse" } else { "Play the time-lapse" }

  <div class="time-lapse">
    <button class="icon" aria-label={@label} on.click={time_lapse.play_or_pause()}>
      <Icon name={if time_lapse.is_playing { icons.pause } else { icons.play }}/>
    </button>
    <input
      type="range"
      aria-label="Time-lapse"
      aria-valuetext={calendar.label(time_lapse.tick)}
      min="0"
      max={time_lapse.last}
      value={time_lapse.shown}
      on.input={time_lapse.seek(value)}
    />
    <span>{calendar.label(time_lapse.tick)}</span>
    <label>
      <input
        type="checkbox"
        role="switch"
        aria-keyshortcuts="L"
        checked={time_lapse.shows_left_alone}
        disabled={left_alone.inn is none}
        on.change={time_lapse.switch_inns()}
      />
      "Left alone"
    </label>
  </div>
}
