test "the wind changes at every dawn, and never turns right round" (seed: u32) {
  var rng = random.new(seed)
  days = forecast(edit rng)
  expect days[0].label() == "Breeze from the west"
  for day in 1..days.size {
    before = days[day - 1].toward
    expect days[day].toward != before and days[day].toward != before.opposite()
  }
}

test "sand only comes in where the wind does" {
  var rng = random.new(3)
  for toward in Direction.all {
    day = Weather { toward, strength: :gale, dunes: [incoming_dune(toward, edit rng)] }
    var slabs = 0
    for tick in 0..ticks_per_day {
      for cell in day.inflow(tick, edit rng) {
        expect neighbor(cell, toward.opposite()) is none
        slabs += 1
      }
    }

    expect slabs == 3 * 480 + 360
  }
}
