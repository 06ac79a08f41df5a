import test_tabs { BrowserTab, css, role, wait }
import ../left_alone { SpareTime }
import ../playing {
  Busy, clock, color_of_cell, move_north, open_paused, open_season, play_until, point_at_cell,
  strength, wait_for_the_ending,
}
import ../rules/calendar { ticks_per_second }
import ../rules/helpers { played_to }
import ../rules/places { Place }
import ../rules/season { Season }

with test_tabs, SpareTime = Busy {}

test "holding the broom on a dune throws sand the way it's pushed, until the innkeeper tires" {
  set_time_limit(2m)
  tab = open_paused()
  bare = color_of_cell(tab, 52, 33)
  point_at_cell(tab, 52, 39)
  tab.pointer_down()
  point_at_cell(tab, 52, 37)
  wait(4s)
  tab.pointer_up()
  expect strength(tab) == "0 slabs"
  expect tab.attribute("Sweep: Well", "aria-disabled") == "true"

  wait(2s)
  heaped = color_of_cell(tab, 52, 33)
  expect bare.r - bare.b < 70 and heaped.r - heaped.b > 90
}

test "a click sweeps one slab, bare ground costs nothing, and letting go stops the broom" {
  set_time_limit(2m)
  tab = open_paused()
  point_at_cell(tab, 5, 37)
  tab.pointer_down()
  wait(1s)
  tab.pointer_up()
  expect strength(tab) == "30 slabs"

  point_at_cell(tab, 9, 7)
  tab.pointer_down()
  tab.pointer_up()
  wait(1s)
  expect strength(tab) == "29 slabs"
}

test "each place shows its own depth and beds, and its button sweeps five slabs from it" {
  set_time_limit(2m)
  tab = open_season(1)
  play_until(tab, 20)
  depths = played_to(Season(1), 20 * ticks_per_second).sand.depths
  expect [depths[19 * 60 + 19], depths[20 * 60 + 30], depths[19 * 60 + 41]] == [0, 3, 0]
  expect tab.texts(css(".cover small")) == ["0 deep", "3 deep", "0 deep", "0 deep", "4 deep"]
  expect tab.texts(css(".cover span")) == ["Clear", "Sandy", "Clear", "Clear", "Buried"]
  expect tab.texts(css(".name small"))
    == ["1 of 2 beds free", "2 of 2 beds free", "1 of 2 beds free"]

  tab.click("Sweep: Red door")
  expect strength(tab) == "25 slabs"
  for _ in 0..3 { tab.click("Sweep: Red door") }
  expect tab.texts(css(".cover span"))[1] == "Clear"
}

fn road(tab: BrowserTab) -> List<Text> { tab.texts(css("li:last-child .cover > *")) }

test "the road reads Fenced while a fence is right across it" {
  set_time_limit(2m)
  tab = open_paused()
  for key in ["1", "down", "down"] { tab.press(key) }
  expect tab.is_visible("Fence 1: column 11, row 26, running south")
  expect road(tab) == ["Clear", "0 deep"]
  tab.press("down")
  expect road(tab) == ["Fenced", "0 deep"]
  tab.press("up")
  expect road(tab) == ["Clear", "0 deep"]
}

test "the road reads Buried when every way along it crosses deep sand" {
  set_time_limit(3m)
  tab = open_season(1)
  play_until(tab, 60)
  expect clock(tab) == "Day 2, 12:00" and road(tab) == ["Buried", "4 deep"]

  var model = played_to(Season(1), 60 * ticks_per_second)
  for _ in 0..5 {
    model.sweep(Place.road.reading(model.sand.depths, model.fences).spot, model.air.toward)
  }

  tab.click("Sweep: Road")
  expect strength(tab) == "25 slabs"
    and road(tab)[1] == "{Place.road.reading(model.sand.depths, model.fences).depth} deep"
}

test "a fence along the road's clear side buries it, and the time-lapse says the same" {
  set_time_limit(10m)
  tab = open_season(1)
  play_until(tab, 44)
  expect clock(tab) == "Night 1, 04:00" and road(tab) == ["Sandy", "2 deep"]
  move_north(tab, "3", 9)
  expect tab.is_visible("Fence 3: column 30, row 27, running east")
  expect road(tab) == ["Buried", "4 deep"]
  for _ in 0..9 { tab.press("down") }
  expect road(tab) == ["Sandy", "2 deep"]

  // It stands there again for just the time-lapse's next picture.
  move_north(tab, "3", 9)
  tab.click("Resume")
  wait(1100ms)
  tab.click("Pause")
  expect road(tab) == ["Buried", "4 deep"]
  for _ in 0..9 { tab.press("down") }
  expect road(tab)[0] == "Sandy"

  for button in ["Resume", "Hurry"] { tab.click(button) }
  wait(95s)
  wait_for_the_ending(tab)
  tab.type("Time-lapse", "45")
  expect tab.texts(css("#replayed li")).has("Road: 4 deep")
}

// Rests on one button until its tooltip shows, and clicks another, `down` pixels from its top.
fn click_after_resting(tab: BrowserTab, rested_on: Str, button: Str, down: F64) {
  // A button that has been pressed has no tooltip until the pointer comes to it again.
  tab.hover(css("h1"))
  tab.hover(rested_on)
  wait(1s)
  expect tab.count(role(:tooltip)) == 1
  tab.point_at(button, 16.0, down)
  tab.pointer_down()
  tab.pointer_up()
}

test "a row's button takes the first click, at its top or middle, after a rest on the one above" {
  set_time_limit(10m)
  down = each(0.5, 16.0)
  (tab, direct) = (open_season(1), open_season(1))
  for each_tab in [tab, direct] { play_until(each_tab, 40) }
  buttons = places.all.map(place => "Sweep: {place.label()}")
  for row in 1..buttons.size {
    before = strength(tab)
    click_after_resting(tab, buttons[row - 1], buttons[row], down)
    direct.click(buttons[row])
    expect strength(tab) != before and strength(tab) == strength(direct)
    expect tab.texts(css(".cover")) == direct.texts(css(".cover"))
  }

  for (above, door) in [("Blue door", "Red door"), ("Red door", "Green door")] {
    click_after_resting(tab, "Sign: {above}", "Sign: {door}", down)
    expect tab.attribute("Sign: {door}", "aria-pressed") == "true"
  }
}

test "sweeping on the welcome spends the broom" {
  set_time_limit(2m)
  tab = open_season(1)
  point_at_cell(tab, 9, 7)
  for _ in 0..3 {
    tab.pointer_down()
    tab.pointer_up()
  }

  tab.click("Open the inn")
  tab.click("Pause")
  expect strength(tab) == "27 slabs"
}
