import ./fences { Fence }
import ./grounds
import ./guest { Stay }
import ./guest_book
import ./helpers { at, played_to, played_until }
import ./remarks

test "tomorrow's wind is announced from ten at night until dawn" {
  var season = played_to(Season(1), calendar.tick_at(0, 22) - 1)
  expect news_of(season) is none
  season.advance()
  expect news_of(season)
    == News { text: "At dawn: Stiff wind from the south-west", is_urgent: false }
}

test "a guest who is shut out says so by name" {
  var season = played_until(Season(1), it => not it.register.guests.is_empty())

  // Two slanting fences close off the end of the road that the first guest is on.
  expect season.move_fence(1, Fence { middle: at(3, 28), along: :south_east })
  expect season.move_fence(2, Fence { middle: at(3, 35), along: :south_west })
  season = played_to(season, season.tick + 10)
  expect news_of(season)
    == News { text: "Tariq, tax collector: “I can't get to a free bed!”", is_urgent: true }
}

test "a plea stops when a fence opens the way, and returns when it's shut, with the clock stopped" {
  var season = played_until(Season(1), it => not it.register.guests.is_empty())
  shut = Fence { middle: at(3, 28), along: :south_east }
  expect season.move_fence(1, shut)
  expect season.move_fence(2, Fence { middle: at(3, 35), along: :south_west })
  season = played_to(season, season.tick + 10)
  plea = news_of(season) else panic("nobody is stuck")

  expect season.move_fence(1, Fence { ..shut, middle: at(19, 35) })
  expect news_of(season) is none and guest_in_the_news(season) is none
  expect season.move_fence(1, shut)
  expect news_of(season) == plea
}

test "a buried door is news while someone sleeps behind it" {
  season = played_until(Season(7), it => news_of(it)?.is_urgent == true)
  buried = grounds.Door.all.filter(door => season.sand.depths[door.step] >= 4)
  door = buried.first_where(door => season.register.sleepers(door) > 0) else panic("no such door")
  expect news_of(season)?.text == "Sand is getting under the {door.name} door, into the beds!"
}

test "a guest who is stuck says what they can't get to" {
  (guest, season) = (Guest(0, at(5, 5), 900), Season(1))
  expect plea_of(Guest { ..guest, stage: :fetching_water }, season).words()
    == "I can't get to the well!"
  expect plea_of(Guest { ..guest, stage: :leaving }, season).words()
    == "I can't get back to the road's end!"
}

test "no wind is announced on the last night" {
  set_time_limit(2m)
  season = played_to(Season(5), calendar.tick_at(6, 22))
  expect news_of(season) is none
}

test "Sister Oda, behind ten slabs at the red door, says so, and she and Kofi write about it" {
  set_time_limit(2m)
  var season = played_to(Season(1), calendar.tick_at(4, 8))
  expect season.sand.depths[grounds.Door.red.step] == 10
  expect news_of(season)?.text == "Sister Oda: “I can't get out of the red door!”"

  // Two days on, the guests by the blue door can take a step, and it's the well that's buried.
  season = played_to(season, calendar.tick_at(6, 8))
  expect season.sand.depths[grounds.well_step] == 5
  expect pleading_guests(season).map(guest => (guest.stay.door, plea_of(guest, season)))
    == [(some(:blue), :well), (some(:blue), :well)]
  expect (news_of(season)?.text else "").ends_with("“I can't get to the well!”")

  book = guest_book.entries(season.register.departures, 1)
  for name in ["Sister Oda", "Kofi, well digger"] {
    entry = book.first_where(entry => entry.name == name) else panic("they haven't signed")
    expect remarks.about(:being_shut_in).has(entry.remark)
    expect entry.stars == 1 and entry.grievances.has(:thirsty)
  }
}

test "fences can shut a guest in too, and the plea follows them at once" {
  var season = Season(1)
  guest = Guest { ..Guest(0, Door.green.step, 0), stage: :leaving, stay: Stay { door: :green } }
  expect season.move_fence(1, Fence { middle: at(36, 20), along: :east })
  expect season.move_fence(2, Fence { middle: at(46, 19), along: :east })
  expect season.move_fence(3, Fence { middle: at(41, 24), along: :south })
  expect plea_of(guest, season) == :roads_end

  expect season.move_fence(1, Fence { middle: at(37, 22), along: :south_west })
  expect plea_of(guest, season).words() == "I can't get out of the green door!"
  expect plea_of(Guest { ..guest, stay: Stay { door: :red } }, season) == :roads_end
}

// Does what one press of the door's sweep button does.
fn sweep_step(edit season: Season, door: Door) {
  for _ in 0..5 { season.sweep(door.step, season.air.toward) }
}

test "Wren, who's dug out but still can't reach the well, goes on pleading for that" {
  set_time_limit(2m)
  var season = played_to(Season(2), 1940)
  expect news_of(season)?.text == "Wren, bird counter: “I can't get out of the blue door!”"
  sweep_step(edit season, :blue)
  expect news_of(season)?.text == "Wren, bird counter: “I can't get to the well!”"
}
