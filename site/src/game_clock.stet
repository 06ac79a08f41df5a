// Takes a season from its first dawn to its ending, as the frames go by.
import ./game
import ./kept
import ./motion
import ./rules/calendar { ticks_per_second }
import ./time_lapse

const hurry = 3.0

pub var is_hurrying = false

// The share of a tick that has gone by since the last one.
pub var since_tick = 0.0

pub fn toggle_hurry() { @is_hurrying = not @is_hurrying }

pub fn start_season(number: Int) {
  game.replace_season(number)
  @is_hurrying = false
  @since_tick = 0.0
  time_lapse.clear()
}

pub fn start_new_season() { start_season(game.any_season()) }

// To stop the clock, stop the task that's waiting for this.
pub fn run_to_the_ending() {
  var last_frame = await Window.next_frame()
  while not game.current.is_over() {
    now = await Window.next_frame()
    seconds = motion.seconds_between(last_frame, now)
    last_frame = now
    @since_tick += seconds * F64(ticks_per_second) * if @is_hurrying { hurry } else { 1.0 }
    while @since_tick >= 1.0 and not game.current.is_over() {
      tick()
      @since_tick -= 1.0
    }
  }

  finish()
}

fn tick() {
  if game.current.tick == 0 { time_lapse.record(game.current) }
  game.advance()
  time_lapse.record(game.current)
}

fn finish() {
  game.show_ending()
  kept.keep_this_season()
  if not motion.is_reduced() { time_lapse.play_or_pause() }
}
