// One season at the inn, from its first dawn to its last. The same number always has the same
// weather, whatever the player does.
import random { Rng }
import ./airflow { Airflow }
import ./broom { Broom }
import ./calendar { day_count, day_of, ticks_per_day }
import ./conduct { is_fair_tick }
import ./drift
import ./fences { Fence, FenceId, Fences }
import ./going { terrain_of }
import ./grid { Cell, Direction }
import ./grounds { Door }
import ./register { Register }
import ./sand { Sand }
import ./weather { Weather }

pub type Season {
  pub readonly number: Int,
  pub readonly tick: Int = 0,
  pub readonly forecast: List<Weather>,
  pub readonly sand: Sand,
  pub readonly fences: Fences,
  pub readonly air: Airflow,
  pub readonly register: Register,
  pub readonly broom: Broom = Broom(),
  // The door that the one "Next door, please" sign hangs on, or none while it's down.
  pub readonly sign: Door? = none,
  rng: Rng,
}
  claim @sand.walls == grounds.walls
  claim @tick >= 0 and @forecast.size == day_count
  claim every day in 1..day_count { @forecast[day].toward != @forecast[day - 1].toward }
  // The airflow is always that of today's wind and the fences as they stand.
  claim identical(
    @air,
    Airflow(@forecast[min(@tick / ticks_per_day, day_count - 1)].toward, @fences.all),
  )
  // So the sand's total only changes by what `blow_in` and `blow_out` have counted at the edges.
  claim every method {
    @sand.at_start == old @sand.at_start
      and @sand.blown_in >= old @sand.blown_in
      and @sand.blown_out >= old @sand.blown_out
  }
  // Only `advance` moves the clock or the guests, or lets sand in or out, so its claims cover all
  // that.
  claim every method except [advance] {
    @tick == old @tick
      and @register == old @register
      and @sand.blown_in == old @sand.blown_in
      and @sand.blown_out == old @sand.blown_out
  }
  // Nothing rewrites the forecast, so it's always right.
  claim every method { @forecast == old @forecast and @number == old @number }
  // The sign stays where it is until the player moves it.
  claim every method except [hang_sign] { @sign == old @sign }

pub fn Season.new(number: Int) -> Season {
  claim result.tick == 0 and result.sand.blown_in == 0 and result.sand.blown_out == 0
  claim result.sign is none

  var rng = random.new(number)
  forecast = weather.forecast(edit rng)
  sand = Sand(grounds.walls, weather.first_slabs(edit rng))
  fences = Fences()
  air = Airflow(forecast[0].toward, fences.all)
  register = Register(edit rng)
  Season { number, forecast, sand, fences, air, register, rng }
}

// The last day's weather goes on through the last morning.
fn weather_day(tick: Int) -> Int { min(day_of(tick), day_count - 1) }

pub fn Season.day(self) -> Int { weather_day(@tick) }
pub fn Season.weather(self) -> read Weather { @forecast[@day()] }

pub fn Season.tomorrow(self) -> read Weather {
  // What's announced for dawn is what the season goes by a day from now.
  claim result == @forecast[min((@tick + ticks_per_day) / ticks_per_day, day_count - 1)]

  @forecast[min(@day() + 1, day_count - 1)]
}

pub fn Season.is_over(self) -> Bool {
  // The season doesn't end until its seven days are up and all 33 guests are in the book.
  claim result == (@tick >= 7 * ticks_per_day and @register.departures.size == 33)

  day_of(@tick) >= day_count and @register.has_seen_everyone_off()
}

pub fn Season.advance(edit self) {
  claim @tick == old @tick + if old @is_over() { 0 } else { 1 }
  claim @fences == old @fences

  // The guests keep their rules on the sand as this tick leaves it, among the player's fences.
  claim old @is_over()
    or is_fair_tick(old @register, @register, terrain_of(@sand, @fences.posts()), @sign)

  // The sand is blown once in each tick, by that airflow and at today's strength.
  claim drift.blow.calls.size == @tick - old @tick
  claim before drift.blow(_, air, tries, _) {
    identical(air, old @air) and tries == old @weather().strength.tries
  }

  // Sand only comes in on the side that the wind does.
  claim before Sand.blow_in(_, cell) { grid.neighbor(cell, (old @air.toward).opposite()) is none }

  if @is_over() { return }

  today = copy @weather()
  for cell in today.inflow(@tick - @day() * ticks_per_day, edit @rng) { @sand.blow_in(cell) }
  drift.blow(edit @sand, @air, today.strength.tries, edit @rng)
  @register.advance(@sand, @fences, @sign, @tick)
  @broom.rest(@tick)

  @tick += 1
  toward = @forecast[weather_day(@tick)].toward
  if toward != @air.toward { @air = Airflow(toward, @fences.all) }
}

// Returns false if there's no room for the fence there. Its drift stays where it was.
pub fn Season.move_fence(edit self, id: FenceId, to: Fence) -> ignorable Bool {
  claim result == old @fences.has_room(id, to)
  claim @fences.all == if result { (old @fences.all).with_item_at(id, to) } else { old @fences.all }
  claim identical(@sand, old @sand) and @tick == old @tick

  if not @fences.move(id, to) { return false }
  @air = Airflow(@air.toward, @fences.all)
  true
}

// With no door, this takes the sign down.
pub fn Season.hang_sign(edit self, door: Door?) {
  // It costs nothing, moves no sand and turns nobody out of bed.
  claim identical(self, Season { ..old self, sign: door })

  @sign = door
}

// Returns where the slab was thrown, or none if nothing was swept.
pub fn Season.sweep(edit self, at: Cell, toward: Direction) -> ignorable Cell? {
  claim @sand.depths.sum() == (old @sand.depths).sum()
  claim identical(self, Season { ..old self, sand: @sand, broom: @broom })

  @broom.sweep(edit @sand, at, toward)
}
