// A season's time is counted in ticks, from dawn on its first day.

pub const ticks_per_second = 10
pub const ticks_per_hour = 20
pub const ticks_per_day = 24 * ticks_per_hour
pub const day_count = 7

const dawn_hour = 6

// Days are numbered from 0, and each runs from one dawn to the next.
pub fn day_of(tick: Int) -> Int { tick / ticks_per_day }

pub fn tick_at(day: Int, hour: Int) -> Int {
  day * ticks_per_day + (hour - dawn_hour) * ticks_per_hour
}

// The time on the clock, from 0.0 up to 24.0.
pub fn hour_of(tick: Int) -> F64 {
  F64((tick + dawn_hour * ticks_per_hour) % ticks_per_day) / F64(ticks_per_hour)
}

pub fn is_night(tick: Int) -> Bool { not (6.0 <= hour_of(tick) < 22.0) }

// The season runs a little past its last night, while the last guests leave.
pub fn label(tick: Int) -> Text {
  time = "{(tick / ticks_per_hour + dawn_hour).floor_mod(24).zero_pad(2)}:00"
  if day_of(tick) >= day_count { return "Check-out, {time}" }
  "{if is_night(tick) { "Night" } else { "Day" }} {day_of(tick) + 1}, {time}"
}

expect label(0) == "Day 1, 06:00"
  and label(479) == "Night 1, 05:00"
  and label(480) == "Day 2, 06:00"

expect label(7 * 480 + 45) == "Check-out, 08:00"
expect hour_of(tick_at(3, 21) + 10) == 21.5
