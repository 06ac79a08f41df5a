import ./calendar { tick_at }
import ./guest_book
import ./helpers { at, played_to, played_to_the_end }
import ./register { Departure }

test "a season's number decides its weather" {
  expect played_to(Season(5), 20).sand == played_to(Season(5), 20).sand
  expect Season(5).forecast != Season(6).forecast
}

test "the airflow follows the fences, and the wind at dawn" {
  var season = Season(1)
  expect season.air.speeds[at(13, 5)] == 1.0
  expect season.move_fence(0, Fence { middle: at(10, 5), along: :south })
  expect season.air.speeds[at(13, 5)] == 0.15

  evening = played_to(season, ticks_per_day - 1)
  expect evening.air.toward == :east
  dawn = played_to(evening, ticks_per_day)
  expect dawn.air == Airflow(dawn.forecast[1].toward, dawn.fences.all)
}

test "the innkeeper gets their strength back as the season goes on" {
  var season = Season(1)
  for _ in 0..12 { season.sweep(at(9, 7), :east) }
  expect season.broom.strength == 18 and played_to(season, 60).broom.strength == 28
}

test "a guest walks round a fence that the player has put across the road" {
  var season = Season(1)
  fence = Fence { middle: at(6, 31), along: :south }
  expect season.move_fence(1, fence)

  var trail = List<Cell>()
  while season.register.guests.first()?.stay.door is none {
    season.advance()
    if season.register.guests.first() is some(guest) { trail.push(guest.from) }
  }

  expect trail[0] == at(0, 31) and season.register.guests[0].id == 0
  expect trail.all(cell => not fence.posts().has(cell))
}

test "each day brings in its own haze and dunes" {
  // A breeze has one slab of haze in each tick and two dunes, and a stiff wind has two and three.
  second_dawn = played_to(Season(1), 480)
  expect second_dawn.sand.blown_in == 480 + 2 * 360
  expect played_to(second_dawn, 2 * 480).sand.blown_in - second_dawn.sand.blown_in
    == 2 * 480 + 3 * 360
}

test "in season 92, six guests who lose both ends of the road keep walking" {
  set_time_limit(2m)
  var season = played_to(Season(92), calendar.tick_at(6, 14))
  leaving = season.register.guests.filter(guest => guest.stage == :leaving).map(guest => guest.id)
  expect leaving.size == 6

  var last_seen = Map<Text, Cell>()
  while not season.is_over() {
    for guest in season.register.guests.filter(guest => leaving.has(guest.id)) {
      expect guest.ticks_stuck == 0
      last_seen[guest_book.name_of(guest.id, 92)] = guest.at
    }

    season.advance()
  }

  exit = last_seen.get("Kofi, well digger") else panic("Kofi wasn't one of them")
  expect grid.column_of(exit) == 59 and 21 <= grid.row_of(exit) < 32
  book = guest_book.entries(season.register.departures, 92)
  for name in ["Kofi, well digger", "Little Hamid", "Madame Voss", "Farid, poet"] {
    expect book.first_where(entry => entry.name == name)?.stars == 5
  }
}

// A checksum of where each guest is in every tick, of the guest book, and of the sand at the end.
fn checksum(take season: Season) -> Int {
  var numbers = List<Int>()
  while not season.is_over() {
    season.advance()
    for guest in season.register.guests { numbers.extend([guest.id, guest.at, guest.effort_left]) }
  }

  for entry in season.register.departures {
    numbers.extend([entry.id, entry.tick, guest_book.stars_for(entry.stay)])
  }

  var sum = 0
  for number in numbers + season.sand.depths { sum = (sum * 31 + number).floor_mod(1_000_000_007) }
  sum
}

test "a season that's left alone goes step for step as recorded" {
  set_time_limit(3m)
  expect [1, 7, 47, 92].map(number => checksum(Season(number)))
    == [369829389, 166509416, 403599737, 845326316]
}

test "a season with a fence moved, the sign hung and sand swept goes step for step as recorded" {
  set_time_limit(3m)
  var season = played_to(Season(6), 500)
  expect season.move_fence(2, Fence { middle: at(30, 27), along: :east })
  season.hang_sign(:green)
  for _ in 0..5 { season.sweep(Door.red.step, season.air.toward) }
  expect checksum(season) == 397919237
}

// Each move is a tick, and the door that the sign is then hung on.
fn with_sign_moved(number: Int, moves: [(Int, Door?)]) -> Season {
  var season = Season(number)
  for (tick, door) in moves {
    season = played_to(season, tick)
    season.hang_sign(door)
  }

  season
}

fn departure_of(season: Season, name: Str) -> Departure {
  season.register.departures.first_where(it => {
    guest_book.name_of(it.id, season.number).starts_with(name)
  }) else panic("they haven't signed")
}

// Where Tariq, Mei and Captain Dray sleep in season 1.
fn first_beds(moves: [(Int, Door?)]) -> List<Door?> {
  season = played_to(with_sign_moved(1, moves), tick_at(2, 6))
  ["Tariq", "Mei", "Captain Dray"].map(name => departure_of(season, name).stay.door)
}

// The clock shows only the hour, so each move is tried early, midway and late in its hour.
const within_the_hour = [0, 9, 19]

test "a sign on the blue door sends its guests to the red, even one who's already on the road" {
  set_time_limit(3m)
  expect first_beds([]) == [:blue, :green, :blue]
  for late in within_the_hour {
    expect first_beds([(tick_at(0, 7) + late, :blue)]) == [:red, :green, :red]
    expect first_beds([(tick_at(0, 11) + late, :blue)])[0] == :red
  }
}

test "moving the sign from the blue door to the green brings Tariq back, and sends Mei on" {
  set_time_limit(3m)
  for late in within_the_hour {
    expect first_beds([(tick_at(0, 7) + late, :blue), (tick_at(0, 11) + late, :green)])
      == [:blue, :red, :blue]
  }
}

test "a guest who's in bed when the sign goes up stays the night, and comes out under it" {
  set_time_limit(3m)
  undisturbed = departure_of(played_to(Season(1), tick_at(2, 6)), "Tariq")
  for late in within_the_hour {
    moves: List<(Int, Door?)> = [(tick_at(0, 13) + late, :blue), (tick_at(1, 8) + late, none)]
    season = played_to(with_sign_moved(1, moves), tick_at(2, 6))
    tariq = departure_of(season, "Tariq")
    expect tariq == undisturbed and tariq.stay.door == :blue and tariq.stay.has_had_water
    expect calendar.label(tariq.tick) == "Day 2, 15:00" and guest_book.stars_for(tariq.stay) == 5
    expect departure_of(season, "Captain Dray").stay.door == :red
  }
}

test "in season 47 the sign saves Noor and Pilar from being shut in at the blue door" {
  set_time_limit(3m)
  alone = played_to_the_end(Season(47))
  expect guest_book.total_stars(alone.register.departures) == 97
  for late in within_the_hour {
    moves: List<(Int, Door?)> = [(tick_at(1, 7) + late, :blue), (tick_at(2, 6) + late, none)]
    season = played_to_the_end(with_sign_moved(47, moves))
    for name in ["Noor, glassblower", "Pilar, beekeeper"] {
      stay = departure_of(season, name).stay
      expect stay.door == :green and guest_book.stars_for(stay) == 5
      expect guest_book.stars_for(departure_of(alone, name).stay) == 1
    }

    expect guest_book.total_stars(season.register.departures) == 105
  }
}

test "however often the sign is moved, the sand goes as it would have, and the season ends" {
  set_time_limit(3m)
  var rng = random.new(1)
  for number in [2, 7] {
    var signed = Season(number), unsigned = Season(number)
    while not signed.is_over() {
      if rng.below(20) == 0 { signed.hang_sign(Door.all.get(rng.below(4))) }
      signed.advance()
      unsigned.advance()
      expect signed.tick < 10 * ticks_per_day
      if signed.tick <= 7 * ticks_per_day { expect signed.sand == unsigned.sand }
    }
  }
}
