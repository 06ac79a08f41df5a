fn run(sand: Sand, ticks: Int, sign: Door? = none) -> Register {
  var rng = random.new(1)
  var register = Register(edit rng)
  for tick in 0..ticks { register.advance(sand, Fences(), sign, tick) }
  register
}

test "with no sand, all 33 guests sleep and drink, and each leaves once" {
  register = run(Sand(grounds.walls), 8 * 480)
  expect register.has_seen_everyone_off()
  expect register.departures.map(it => it.id).sorted() == List.filled_by(33, id => id)
  for departure in register.departures {
    stay = departure.stay
    expect stay == Stay { door: stay.door, has_had_water: true, rough_steps: stay.rough_steps }
    expect stay.door is not none and stay.rough_steps <= 2
  }
}

test "six guests fill every bed" {
  register = run(Sand(grounds.walls), tick_at(5, 28))
  expect Door.all.map(door => register.sleepers(door)) == [2, 2, 2]
}

test "the sign's door fills last, and with no sand the sign costs nobody a bed or a wait" {
  set_time_limit(2m)
  for sign in Door.all {
    expect run(Sand(grounds.walls), tick_at(1, 28), sign: sign).sleepers(sign) == 0
    expect run(Sand(grounds.walls), tick_at(5, 28), sign: sign).beds_taken().size == 6
    stays = run(Sand(grounds.walls), 8 * 480, sign: sign).departures.map(it => it.stay)
    expect stays.size == 33 and stays.all(stay => stay.has_had_water and stay.ticks_waited == 0)
  }
}

test "when three guests make for the one open door, the third turns back" {
  slabs = List.filled(40, Door.blue.step) + List.filled(40, Door.green.step)
  register = run(Sand(grounds.walls, slabs), tick_at(0, 29))
  expect Door.all.map(door => register.sleepers(door)) == [0, 2, 0]
  expect register.departures.map(it => it.stay.has_turned_back) == [true]
}

test "each day's guests are due between nine and four, and get up at the next dawn" (seed: u16) {
  var rng = random.new(seed)
  bookings = Register(edit rng).expected
  days = bookings.map(booking => booking.due / 480)
  expect List.filled_by(7, day => days.count(it => it == day)) == [3, 4, 4, 5, 5, 6, 6]
  expect bookings == bookings.sorted_by(booking => booking.due)
  for index, booking in bookings {
    expect 9.0 <= calendar.hour_of(booking.due) < 16.0
    expect booking.wakes_at / 480 == days[index] + 1
    expect 6.0 <= calendar.hour_of(booking.wakes_at) <= 8.0
  }
}

test "guests come when they're due by either end of the road, and sign as they leave" {
  var rng = random.new(1)
  var register = Register(edit rng)
  (sand, bookings) = (Sand(grounds.walls), copy register.expected)
  expect Gate.all.all(gate => bookings.count(booking => booking.gate == gate) >= 8)

  // No one is held up for a bed in the first three days.
  for tick in 0..3 * 480 {
    signed = register.departures.size
    register.advance(sand, Fences(), none, tick)
    expect register.expected.size == bookings.count(booking => booking.due > tick)
    if bookings.first_where(booking => booking.due == tick) is some(booking) {
      guest = register.guests.last() else panic("nobody came")
      expect (guest.id, guest.from, guest.wakes_at)
        == (booking.id, booking.gate.cell, booking.wakes_at)
    }

    for departure in register.departures[signed..] { expect departure.tick == tick }
  }
}

test "a guest who is waiting at a buried road's end comes round it once a door is dug out" {
  dunes = List.filled(150, Gate.west.cell) + List.filled(150, Gate.east.cell)
  drifts = Door.all.flat_map(door => List.filled(40, door.step))
  (shut, dug_out) = (Sand(grounds.walls, dunes + drifts), Sand(grounds.walls, dunes))

  var register = run(shut, tick_at(0, 11))
  expect register.guests.size == 1 and register.guests[0].ticks_stuck > 0
  for tick in tick_at(0, 11)..tick_at(0, 29) { register.advance(dug_out, Fences(), none, tick) }
  expect register.departures.map(it => it.stay.has_turned_back) == []
  expect register.beds_taken().size == 3
}
