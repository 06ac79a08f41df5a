// The season that's being played, and the only ways to change it.
import ./address
import ./rules/airflow { Airflow }
import ./rules/calendar
import ./rules/fences { Fence, FenceId }
import ./rules/finishes { highest_season }
import ./rules/grid { Cell, Direction }
import ./rules/grounds { Door }
import ./rules/guest_book
import ./rules/season { Season }

pub type Phase = getting_ready | playing | paused | over

pub var current = Season(address.asked_for_season() else any_season())
pub var phase = Phase.getting_ready
pub var is_looking_ahead = false

pub fn any_season() -> Int { 1 + Random.below(highest_season) }

pub live season_number = @current.number
pub live sign = @current.sign
live departures = @current.register.departures
live fences = @current.fences.all
live tomorrows_wind = @current.tomorrow().toward

pub live entries = guest_book.entries(@departures, @season_number)
pub live stars = guest_book.total_stars(@departures)

pub live has_tomorrow = @current.day() < calendar.day_count - 1

// What the fences would do in the next day's wind, if they stayed where they are.
pub live tomorrows_air = Airflow(@tomorrows_wind, @fences)

pub live is_under_way = @phase is :playing | :paused

pub fn replace_season(number: Int) {
  @current = Season(number)
  @phase = :getting_ready
  @is_looking_ahead = false
}

pub fn advance() {
  day = @current.day()
  @current.advance()

  // The wind that the player was planning for has come, so the map should go on showing it.
  if @current.day() != day { @is_looking_ahead = false }
}

pub fn show_ending() { @phase = :over }

pub fn play_or_pause() {
  @phase = match @phase {
    :getting_ready | :paused => :playing
    :playing => :paused
    :over => :over
  }
}

pub fn toggle_looking_ahead() { @is_looking_ahead = @has_tomorrow and not @is_looking_ahead }

// This does nothing if there's no room for the fence there.
pub fn move_fence(id: FenceId, to: Fence) {
  if @phase != :over and to != @current.fences.all[id] { @current.move_fence(id, to) }
}

pub fn hang_sign(door: Door?) {
  if @is_under_way { @current.hang_sign(door) }
}

// Returns where the slab landed, or none if nothing was swept.
pub fn sweep(at: Cell, toward: Direction) -> ignorable Cell? {
  if @phase == :over { none } else { @current.sweep(at, toward) }
}
