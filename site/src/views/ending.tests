import test_tabs { BrowserTab, css, wait }
import ../left_alone { SpareTime }
import ../playing {
  Busy, clock, color_of_cell, has_ended, heard, hurry_to_the_end, move_north, open_season,
  point_at_cell, reload, wait_for_the_ending,
}
import ../rules/calendar { ticks_per_second }
import ../rules/guest_book { name_of, stars_for }
import ../rules/helpers { played_to, played_to_the_end }
import ../rules/season { Season }

with test_tabs

test "a whole season ends with its totals, its guest book and a time-lapse" {
  set_time_limit(20m)
  tab = open_season(7)
  first_dune = color_of_cell(tab, 9, 7)
  tab.click("Open the inn")
  tab.click("Hurry")
  wait(30s)
  so_far = played_to(Season(7), 90 * ticks_per_second).register.departures
  expect tab.texts(css(".score"))
    == ["★ {so_far.sum(it => stars_for(it.stay))} of {so_far.size * 5}"]
  expect tab.texts(css("cite")) == so_far.reversed().map(it => name_of(it.id, 7))
  wait(80s)
  expect not has_ended(tab)
  tab.press("b")
  expect heard(tab).starts_with("Broom")
  wait_for_the_ending(tab)
  expect heard(tab) == ""

  // The page has to agree with the same season played by the rules alone.
  model = played_to_the_end(Season(7))
  stays = model.register.departures.map(it => it.stay)
  (stars, turned_back) = (stays.sum(stars_for), stays.count(it => it.has_turned_back))
  expect 58 <= stars <= 90 and turned_back > 0
  expect tab.texts(css("hgroup p")) == ["Season 7: {stars} stars of 165"]
  expect tab.texts(css("hgroup h2")) == ["“Bring your own shovel”"]
  figures = [33 - turned_back, turned_back, stars, model.sand.blown_in, model.sand.blown_out, 0]
  expect tab.texts(css(".totals dd")) == figures.map(it => it.with_commas())
  expect measures(tab) == ["{stars}", "level", "{turned_back}", "{stars}"]
  expect tab.texts(css("cite + .stars")).map(text => text.replace("☆", "").char_count())
    == stays.map(stars_for)
  expect tab.texts(css("blockquote")).count(it => it.starts_with("Sent by post")) == turned_back

  // The time-lapse plays by itself, stops where it's put, and starts again from its end.
  expect tab.is_visible("Pause the time-lapse")
  tab.type("Time-lapse", "100")
  wait(1s)
  expect tab.texts(css(".time-lapse span")) == ["Day 3, 08:00"]
  expect color_of_cell(tab, 9, 7).b > first_dune.b + 40
  tab.type("Time-lapse", "0")
  expect (color_of_cell(tab, 9, 7).b - first_dune.b).abs() < 25
  tab.press_in("Time-lapse", "end")
  expect tab.texts(css(".time-lapse span"))[0].starts_with("Check-out")
  tab.click("Play the time-lapse")
  wait(1s)
  expect tab.texts(css(".time-lapse span"))[0].starts_with("Day 1")

  // It's too late to move a fence.
  point_at_cell(tab, 11, 24)
  tab.pointer_down()
  tab.pointer_up()
  expect tab.is_visible("Fence 1: column 11, row 24, running south")

  expect tab.stored(:local, "best-stars") == "{stars}"
  tab.click("Same winds again")
  expect clock(tab) == "Day 1, 06:00" and tab.address() == "/?season=7"
  tab.click("Open the inn")
  expect tab.is_visible("No remarks yet. Guests sign as they leave.")
  expect tab.attribute("Hurry", "aria-pressed") == "false"
}

fn most_stars_yet(tab: BrowserTab) -> Text { tab.texts(css(".totals dd"))[2] }

// The stars left alone, the margin, how many turned back left alone, and the best in these winds.
fn measures(tab: BrowserTab) -> List<Text> { tab.texts(css(".measures dd")) }

fn title(tab: BrowserTab) -> Text { tab.texts(css("hgroup h2")).join("") }

test "a worse season leaves the best score in place, and a reload at its ending asks nothing" {
  set_time_limit(20m)
  tab = open_season(7)
  tab.store(:local, "best-stars", "150")
  reload(tab)
  hurry_to_the_end(tab)
  expect tab.texts(css("hgroup h2")) == ["“Bring your own shovel”"]
  expect tab.stored(:local, "best-stars") == "150" and most_stars_yet(tab) == "150"

  tab.reload()
  expect tab.browser_messages() == []
}

test "a better season replaces the best score, even one that another tab has saved meanwhile" {
  set_time_limit(20m)
  tab = open_season(7)
  tab.store(:local, "best-stars", "20")
  hurry_to_the_end(tab)
  best = most_stars_yet(tab)
  expect tab.texts(css("hgroup p")) == ["Season 7: {best} stars of 165"]
  expect tab.stored(:local, "best-stars") == best and best != "20"
}

// Gives the middle of a control, counted from the page's corner.
fn place_of(tab: BrowserTab, label: Str) -> (F64, F64) {
  (page, box) = (tab.bounding_box(css("main")), tab.bounding_box(label))
  (box.x - page.x + box.width / 2.0, box.y - page.y + box.height / 2.0)
}

fn click_at(tab: BrowserTab, place: (F64, F64)) {
  tab.point_at(css("main"), place.0, place.1)
  tab.pointer_down()
  tab.pointer_up()
}

const window_sizes = [(1280, 800), (1280, 640), (1920, 1080), (800, 1200), (390, 900)]

const controls_in_play: List<Text> = [
  "Sweep: Blue door", "Sweep: Red door", "Sweep: Green door", "Sweep: Well", "Sweep: Road",
  "Sign: Blue door", "Sign: Red door", "Sign: Green door", "Tomorrow's wind", "Pause", "Hurry",
  "Restart the season",
]

test "no press that was meant for the season can lose its ending, in any size of window" {
  set_time_limit(20m)
  tab = open_season(7)
  tab.click("Open the inn")
  tab.click("Hurry")
  wait(110s)
  var places = List<List<(F64, F64)>>()
  for (width, height) in window_sizes {
    tab.resize(width, height)
    places.push(controls_in_play.map(label => place_of(tab, label)))
  }

  tab.focus("Sweep: Road")
  wait_for_the_ending(tab, between_looks: 250ms)

  // It takes a player a moment to see that it's over.
  wait(1s)
  tab.press("enter")
  for index, (width, height) in window_sizes {
    tab.resize(width, height)
    for place in places[index] { click_at(tab, place) }
    expect tab.count(css("blockquote")) == 33 and tab.is_visible("Time-lapse")
  }

  wait(1s)
  tab.click("New season")
  expect tab.is_visible("Open the inn") and tab.address() != "/?season=7"
}

test "a season is titled by its margin, whether it was better or worse than the inn left alone" {
  set_time_limit(40m)
  tab = open_season(1)
  move_north(tab, "3", 14)
  hurry_to_the_end(tab)
  expect tab.texts(css("hgroup p")) == ["Season 1: 117 stars of 165"]
  expect title(tab) == "“Rustic, with texture”" and measures(tab) == ["90", "+27", "10", "117"]
  expect tab.texts(css(".totals dd"))[1] == "1"
  expect tab.texts(css(".book header .margin")) == ["+27"]

  wait(2s)
  tab.click("Same winds again")
  expect tab.texts(css(".to-beat p"))
    == ["Left alone, this inn wins 90 stars of 165.", "Your best here: 117."]
  move_north(tab, "1", 8)
  expect tab.is_visible("Fence 1: column 11, row 16, running south")
  hurry_to_the_end(tab)
  expect tab.texts(css("hgroup p")) == ["Season 1: 66 stars of 165"]
  expect title(tab) == "“A dune with a chimney”" and measures(tab) == ["90", "−24", "10", "117"]
  reload(tab)
  expect tab.is_visible("Your best here: 117.")
  tab.click("Other winds")
  expect tab.texts(css(".to-beat p")) == []
}

test "an easy season that's left alone is level throughout, and earns only the shovel" {
  set_time_limit(20m)
  tab = open_season(31)
  tab.click("Open the inn")
  tab.click("Hurry")
  while not has_ended(tab) {
    wait(1s)
    margins = tab.texts(css(".book .margin"))
    signed = tab.count(css("cite"))
    expect margins == List.filled(if signed == 0 { 0 } else { signed + 1 }, "level")
  }

  expect tab.texts(css("hgroup p")) == ["Season 31: 148 stars of 165"]
  expect title(tab) == "“Bring your own shovel”" and measures(tab)[..2] == ["148", "level"]
}

test "an ending that comes before the inn left alone is ready has no title or margin until it is"
    with SpareTime = Busy { refusals: 30 } {
  set_time_limit(20m)
  tab = open_season(7)
  hurry_to_the_end(tab)
  expect tab.texts(css("hgroup p")) == ["Season 7: 68 stars of 165"]
  expect title(tab) == "The season is over" and measures(tab) == ["68"]
  tab.press("l")
  expect tab.is_disabled("Left alone") and tab.is_visible("Your inn")
  wait(35s)
  expect tab.is_enabled("Left alone") and not tab.is_checked("Left alone")
  expect title(tab) == "“Bring your own shovel”" and measures(tab)[..2] == ["68", "level"]
}
