fn run(sand: Sand, ticks: Int) -> Register {
  var rng = random.new(1)
  var register = Register(edit rng)
  for tick in 0..ticks { register.advance(sand, Fences(), tick) }
  register
}

test "with no sand, all 33 guests sleep and drink, and each leaves once" {
  register = run(Sand(grounds.walls), 8 * 480)
  expect register.has_seen_everyone_off()
  expect register.departures.map(it => it.id).sorted() == List.filled_by(33, id => id)
  for departure in register.departures {
    stay = departure.stay
    expect stay == Stay { door: stay.door, has_had_water: true, rough_steps: stay.rough_steps }
    expect stay.door is not none and stay.rough_steps <= 2
  }
}

test "six guests fill every bed" {
  register = run(Sand(grounds.walls), tick_at(5, 28))
  expect Door.all.map(door => register.sleepers(door)) == [2, 2, 2]
}

test "when three guests make for the one open door, the third turns back" {
  slabs = List.filled(40, Door.blue.step) + List.filled(40, Door.green.step)
  register = run(Sand(grounds.walls, slabs), tick_at(0, 29))
  expect Door.all.map(door => register.sleepers(door)) == [0, 2, 0]
  expect register.departures.map(it => it.stay.has_turned_back) == [true]
}
