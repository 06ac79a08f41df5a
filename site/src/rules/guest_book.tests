import ./register

const good_night = Stay { door: :red, has_had_water: true }

fn departed(stays: [Stay]) -> List<Departure> {
  List.filled_by(stays.size, id => Departure { id, tick: 500, stay: stays[id] })
}

test "each grievance costs its stars" {
  expect stars_for(good_night) == 5
  expect stars_for(Stay { ..good_night, has_had_water: false }) == 3
  expect stars_for(Stay { ..good_night, ticks_buried: 40 }) == 4
  expect stars_for(Stay { ..good_night, rough_steps: 7, ticks_waited: 19, ticks_buried: 39 }) == 5
  expect stars_for(Stay { ..good_night, rough_steps: 8, ticks_waited: 20 }) == 3
  expect stars_for(Stay { ticks_buried: 40, rough_steps: 8, ticks_waited: 20 }) == 1
}

test "someone who never got in doesn't complain of the water" {
  expect grievances(Stay { has_turned_back: true, ticks_waited: 60 }) == [:turned_back]
}

test "a remark is about the worst thing that happened" {
  book = entries(departed([Stay { door: :red, rough_steps: 30 }, good_night]), 0)
  expect book.map(entry => (entry.name, entry.stars, entry.grievances))
    == [("Amina, salt trader", 2, [:thirsty, :rough_road]), ("Old Bashir", 5, [])]
  expect book[0].remark == "Asked the way to the well. The host pointed at a hill."
  expect book[1].remark == "Shook out my boots from habit. Nothing came out. Unsettling."
}

test "guests who were shut in have their own remarks, and the same grievances and stars" {
  thirsty = Stay { door: :red, ticks_waited: 60 }
  shut_in = Stay { ..thirsty, was_shut_in: true }
  book = entries(departed([shut_in, thirsty, shut_in, thirsty]), 0)
  expect book.all(entry => entry.stars == 2 and entry.grievances == [:thirsty, :kept_waiting])
  expect book.map(entry => entry.remark) == [
    "Opened my door this morning and found a wall. It was not there at check-in.",
    "Asked the way to the well. The host pointed at a hill.",
    "The door opens outward. So, at present, it does not open.",
    "Would write more, but I have drunk the ink.",
  ]
}

test "no name comes twice in a season, and no remark until they've run out" (season: u16) {
  book = entries(departed(List.filled(register.guest_count, good_night)), season)
  expect Set.of(book.map(entry => entry.name)).size == register.guest_count
  expect Set.of(book[..24].map(entry => entry.remark)).size == 24
}

test "the season's score is the sum of its stays, with nothing for a guest who turned back" {
  stays = [good_night, Stay { has_turned_back: true }, Stay { door: :red }]
  expect total_stars(departed(stays)) == 8 and total_stars([]) == 0
}
