// The season that's being played, and the clock that drives it.
import router
import storage
import widgets/dialog
import ./kept
import ./motion
import ./time_lapse
import ./rules/airflow { Airflow }
import ./rules/calendar { ticks_per_second }
import ./rules/fences { Fence, FenceId }
import ./rules/finishes { highest_season }
import ./rules/grid { Cell, Direction }
import ./rules/grounds { Door }
import ./rules/guest_book
import ./rules/places { Place }
import ./rules/season { Season }

pub type Phase = getting_ready | playing | paused | over

const hurry = 3.0
pub const slabs_per_chore = 5

pub var current = Season(asked_for_season() else any_season())
pub var phase = Phase.getting_ready
pub var is_hurrying = false
pub var is_looking_ahead = false
pub var shows_help = false

// The share of a tick that has gone by since the last one.
pub var since_tick = 0.0

fn asked_for_season() -> Int? {
  number = try router.query("season")?.to_int()
  if 1 <= number <= highest_season { number } else { none }
}

fn any_season() -> Int { 1 + Random.below(highest_season) }

pub live season_number = @current.number
pub live sign = @current.sign
live departures = @current.register.departures
live fences = @current.fences.all
live tomorrows_wind = @current.tomorrow().toward

pub live entries = guest_book.entries(@departures, @season_number)
pub live stars = guest_book.total_stars(@departures)

live best = storage.slot("best-stars", 0)
pub live best_stars = max(max(@best.value, kept.most_stars), @stars)

pub live has_tomorrow = @current.day() < calendar.day_count - 1

// What the fences would do in the next day's wind, if they stayed where they are.
pub live tomorrows_air = Airflow(@tomorrows_wind, @fences)

pub live is_under_way = @phase is :playing | :paused

live shows_dialog = @shows_help or start_over.running

// The clock also stops for as long as a dialog covers the map.
live is_running = @phase == :playing and not @shows_dialog

// The address names the season, so that a friend can be sent the same weather.
task keep_address {
  restart on @season_number

  router.replace("?season={@season_number}")
}

// A season isn't saved until it's over, so leaving the page would lose it.
task ask_before_leaving {
  run while @is_under_way

  await router.ask_before_leaving("Leave the inn? This season will be lost.")
}

task keep_time {
  run while @is_running

  var last_frame = await Window.next_frame()
  while not @current.is_over() {
    now = await Window.next_frame()
    seconds = motion.seconds_between(last_frame, now)
    last_frame = now
    @since_tick += seconds * F64(ticks_per_second) * if @is_hurrying { hurry } else { 1.0 }
    while @since_tick >= 1.0 and not @current.is_over() {
      advance()
      @since_tick -= 1.0
    }
  }

  finish()
}

fn advance() {
  day = @current.day()
  if @current.tick == 0 { time_lapse.record(@current) }
  @current.advance()
  time_lapse.record(@current)

  // The wind that the player was planning for has come, so the map should go on showing it.
  if @current.day() != day { @is_looking_ahead = false }
}

fn finish() {
  @phase = :over
  won = @stars
  @best.change(it => it = max(it, won))
  kept.keep_this_season()
  if not motion.is_reduced() { time_lapse.play_or_pause() }
}

pub fn start_season(number: Int) {
  @current = Season(number)
  @phase = :getting_ready
  @is_hurrying = false
  @is_looking_ahead = false
  @since_tick = 0.0
  time_lapse.clear()
}

pub fn start_new_season() { start_season(any_season()) }

pub action start_over() {
  skip if running

  detail = "You'll go back to the first dawn, with the same winds to come."
  is_sure = await dialog.confirm("Start over?", detail: detail, accept: "Start over")
  if is_sure { start_season(@season_number) }
}

pub fn set_help(is_shown: Bool) { @shows_help = is_shown }

pub fn play_or_pause() {
  @phase = match @phase {
    :getting_ready | :paused => :playing
    :playing => :paused
    :over => :over
  }
}

pub fn toggle_hurry() { @is_hurrying = not @is_hurrying }

pub fn toggle_looking_ahead() { @is_looking_ahead = @has_tomorrow and not @is_looking_ahead }

// This does nothing if there's no room for the fence there.
pub fn move_fence(id: FenceId, to: Fence) {
  if @phase != :over and to != @current.fences.all[id] { @current.move_fence(id, to) }
}

// Hangs the sign on this door, or takes it down if it's there already.
pub fn toggle_sign(door: Door) {
  hang_sign(if @sign == door { none } else { door })
}

pub fn move_sign_on() {
  hang_sign(match @sign {
    none => :blue
    some(:blue) => :red
    some(:red) => :green
    some(:green) => none
  })
}

fn hang_sign(door: Door?) {
  if @is_under_way { @current.hang_sign(door) }
}

// Returns where the slab landed, or none if nothing was swept.
pub fn sweep(at: Cell, toward: Direction) -> ignorable Cell? {
  if @phase == :over { none } else { @current.sweep(at, toward) }
}

// Sweeps downwind, so that the wind will carry on with the job.
pub fn sweep_place(place: Place) {
  for _ in 0..slabs_per_chore {
    sweep(place.spot(@current.sand, @current.fences), @current.air.toward)
  }
}
