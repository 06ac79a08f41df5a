import ./guest_book
import ./helpers { at }

fn after(take season: Season, ticks: Int) -> Season {
  for _ in 0..ticks { season.advance() }
  season
}

test "a season's number decides its weather" {
  expect after(Season(5), 20).sand == after(Season(5), 20).sand
  expect Season(5).forecast != Season(6).forecast
}

test "the airflow follows the fences, and the wind at dawn" {
  var season = Season(1)
  expect season.air.speeds[at(13, 5)] == 1.0
  expect season.move_fence(0, Fence { middle: at(10, 5), along: :south })
  expect season.air.speeds[at(13, 5)] == 0.15

  evening = after(season, ticks_per_day - 1)
  expect evening.air.toward == :east
  dawn = after(evening, 1)
  expect dawn.air == Airflow(dawn.forecast[1].toward, dawn.fences.all)
}

test "the innkeeper gets their strength back as the season goes on" {
  var season = Season(1)
  for _ in 0..12 { season.sweep(at(9, 7), :east) }
  expect season.broom.strength == 18 and after(season, 60).broom.strength == 28
}

test "a guest walks round a fence that the player has put across the road" {
  var season = Season(1)
  fence = Fence { middle: at(6, 31), along: :south }
  expect season.move_fence(1, fence)

  var trail = List<Cell>()
  while season.register.guests.first()?.stay.door is none {
    season.advance()
    if season.register.guests.first() is some(guest) { trail.push(guest.from) }
  }

  expect trail[0] == at(0, 31) and season.register.guests[0].id == 0
  expect trail.all(cell => not fence.posts().has(cell))
}

test "each day brings in its own haze and dunes" {
  // A breeze has one slab of haze in each tick and two dunes, and a stiff wind has two and three.
  second_dawn = after(Season(1), 480)
  expect second_dawn.sand.blown_in == 480 + 2 * 360
  expect after(second_dawn, 480).sand.blown_in - second_dawn.sand.blown_in == 2 * 480 + 3 * 360
}

test "in season 92, six guests who lose both ends of the road keep walking" {
  set_time_limit(2m)
  var season = after(Season(92), calendar.tick_at(6, 14))
  leaving = season.register.guests.filter(guest => guest.stage == :leaving).map(guest => guest.id)
  expect leaving.size == 6

  var last_seen = Map<Text, Cell>()
  while not season.is_over() {
    for guest in season.register.guests.filter(guest => leaving.has(guest.id)) {
      expect guest.ticks_stuck == 0
      last_seen[guest_book.name_of(guest.id, 92)] = guest.at
    }

    season.advance()
  }

  exit = last_seen.get("Kofi, well digger") else panic("Kofi wasn't one of them")
  expect grid.column_of(exit) == 59 and 21 <= grid.row_of(exit) < 32
  book = guest_book.entries(season.register.departures, 92)
  for name in ["Kofi, well digger", "Little Hamid", "Madame Voss", "Farid, poet"] {
    expect book.first_where(entry => entry.name == name)?.stars == 5
  }
}

// A checksum of where each guest is in every tick, of the guest book, and of the sand at the end.
fn checksum(take season: Season) -> Int {
  var numbers = List<Int>()
  while not season.is_over() {
    season.advance()
    for guest in season.register.guests { numbers.extend([guest.id, guest.at, guest.effort_left]) }
  }

  for entry in season.register.departures {
    numbers.extend([entry.id, entry.tick, guest_book.stars_for(entry.stay)])
  }

  var sum = 0
  for number in numbers + season.sand.depths { sum = (sum * 31 + number).floor_mod(1_000_000_007) }
  sum
}

test "a season goes step for step as it did before there was a sign" {
  set_time_limit(3m)
  expect [1, 7, 47, 92].map(number => checksum(Season(number)))
    == [369829389, 166509416, 403599737, 845326316]
}
