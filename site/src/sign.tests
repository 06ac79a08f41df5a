// The "Next door, please" sign, as a player works it.
import test_tabs { BoundingBox, BrowserTab, TestColor, css, open_blank_tab, wait }
import ./left_alone { SpareTime }
import ./playing {
  Busy, clock, color_of_cell, heard, open_paused, open_season, play_until_shut_in, point_at_cell,
  strength, wait_for_the_ending,
}

with test_tabs, SpareTime = Busy {}

const doors: List<Text> = ["Blue door", "Red door", "Green door"]

// The rows that say they have the sign. Their buttons and a screen reader have to say the same.
fn signed(tab: BrowserTab) -> List<Text> {
  rows = doors.filter(door => tab.has_text(css("li.door", showing: door), "Sign is here"))
  expect rows == doors.filter(door => tab.attribute("Sign: {door}", "aria-pressed") == "true")
  told = if rows.first() is some(door) { "on the {door.lower_ascii()}" } else { "down" }
  expect tab.texts(css("#sign-place[aria-live=polite]")) == ["The sign is {told}."]
  rows
}

fn free_beds(tab: BrowserTab) -> List<Int?> {
  tab.texts(css(".name b + small")).map(text => text.cut(' ').0.to_int())
}

fn run_until(tab: BrowserTab, time: Str) {
  while clock(tab) != time { wait(500ms) }
}

test "D and the doors' buttons move the one sign, and taking it down leaves the season as it was"
    with SpareTime = Busy { refusals: 0 } {
  set_time_limit(10m)
  tab = open_season(1)
  tab.press("d")
  tab.click("Open the inn")
  tab.click("Pause")
  expect signed(tab) == []
  for door in doors {
    tab.press("d")
    expect signed(tab) == [door]
  }

  tab.press("d")
  expect signed(tab) == []
  tab.click("Sign: Red door")
  expect signed(tab) == ["Red door"]
  tab.click("Sign: Green door")
  expect signed(tab) == ["Green door"]
  tab.click("Sign: Green door")
  expect signed(tab) == [] and strength(tab) == "30 slabs"

  tab.click("Resume")
  tab.click("Hurry")
  run_until(tab, "Night 1, 22:00")
  expect free_beds(tab) == [0, 2, 1]
  wait(100s)
  wait_for_the_ending(tab)
  expect tab.texts(css("hgroup p")) == ["Season 1: 90 stars of 165"]
  expect tab.texts(css(".measures .margin")) == ["level"]
}

test "the sign steers guests while the clock runs, stays up through a dawn, and is down at a restart" {
  set_time_limit(3m)
  tab = open_season(1)
  tab.click("Open the inn")
  run_until(tab, "Day 1, 07:00")
  tab.click("Sign: Blue door")
  tab.click("Hurry")
  run_until(tab, "Night 1, 22:00")
  expect free_beds(tab) == [2, 0, 1]
  run_until(tab, "Day 2, 06:00")
  expect signed(tab) == ["Blue door"]

  tab.click("Restart the season")
  tab.press("d")
  tab.click("Cancel")
  expect signed(tab) == ["Blue door"]
  tab.click("Restart the season")
  tab.click("Start over")
  tab.click("Open the inn")
  expect signed(tab) == []
}

test "a held D moves the sign once" {
  set_time_limit(2m)
  tab = open_paused()
  tab.key_down("d")
  for _ in 0..2 { tab.key_repeat("d") }
  tab.key_up("d")
  expect signed(tab) == ["Blue door"]
}

test "moving the sign leaves a chosen fence, a carried one and a held broom as they were" {
  set_time_limit(2m)
  tab = open_paused()
  for key in ["2", "d", "up"] { tab.press(key) }
  tab.click("Sign: Green door")
  tab.press("up")
  expect tab.is_visible("Fence 2: column 19, row 34, running east")
    and signed(tab) == ["Green door"]

  for key in ["b", "down", "r", "d"] { tab.press(key) }
  tab.click("Sign: Red door")
  expect heard(tab) == "Broom: column 30, row 21, pointing south-east, 0 deep"

  point_at_cell(tab, 41, 36)
  tab.pointer_down()
  point_at_cell(tab, 41, 8)
  tab.press("d")
  point_at_cell(tab, 41, 6)
  tab.pointer_up()
  expect tab.is_visible("Fence 4: column 41, row 6, running east") and signed(tab) == ["Green door"]
}

// A button shrinks while it's pressed, so the sign's are placed by their rows and what's beside
// them.
fn layout(tab: BrowserTab) -> List<BoundingBox> {
  tab.bounding_boxes(css(".panel li, .cover, .cover + button"))
}

test "on a phone a tap hangs the sign, and no button moves from under the finger" {
  set_time_limit(3m)
  tab = open_blank_tab()
  tab.add_touch_screen()
  tab.visit("/?season=1")
  tab.set_frame_rate(4)
  tab.tap("Open the inn")
  tab.tap("Pause")
  for (width, height) in [(390, 800), (360, 740), (320, 640), (844, 390), (667, 375), (932, 430)] {
    tab.resize(width, height)
    for door in doors {
      tab.focus("Sign: {door}")
      before = layout(tab)
      tab.tap("Sign: {door}")
      expect signed(tab) == [door] and layout(tab) == before
      expect not tab.overflows_horizontally(css("html"))
      expect not tab.overflows_horizontally(css(".name", showing: door))
    }
  }
}

// The doors over which the map has the board, at its full brightness.
fn painted(tab: BrowserTab) -> List<Text> {
  yellow = TestColor { r: 255, g: 216, b: 61, a: 255 }
  boards = [(doors[0], 17, 14), (doors[1], 28, 15), (doors[2], 39, 14)]
  boards.filter(((_, column, row)) => color_of_cell(tab, column, row) == yellow).map(it => it.0)
}

test "the map shows the sign at its door alone, even at night" {
  set_time_limit(3m)
  tab = open_season(1)
  tab.click("Open the inn")
  tab.click("Hurry")
  run_until(tab, "Night 1, 00:00")
  tab.click("Pause")
  expect painted(tab) == []
  for door in doors {
    tab.press("d")
    expect painted(tab) == [door]
  }
}

test "the sign shows over a door that's ten deep, and leaves the plea there in view" {
  set_time_limit(3m)
  tab = open_season(1)
  play_until_shut_in(tab)
  tab.click("Sign: Red door")
  expect tab.texts(css(".cover small"))[1] == "10 deep" and painted(tab) == ["Red door"]
  expect color_of_cell(tab, 30, 17) == TestColor { r: 194, g: 59, b: 50, a: 255 }
}

// Gives the doors that have the sign in the time-lapse. A screen reader has to be told the same.
fn replayed(tab: BrowserTab, place: Int, time: Str) -> List<Text> {
  tab.type("Time-lapse", "{place}")
  expect tab.texts(css(".time-lapse span")) == [time]
  told = tab.texts(css("#replayed li")).filter(row => row.ends_with(" deep, with the sign"))
  shown = painted(tab)
  expect told.map(row => Text(row.cut(':').0)) == shown
  shown
}

test "in season 47 the sign wins eight stars, and the time-lapse shows when it hung"
    with SpareTime = Busy { refusals: 0 } {
  set_time_limit(10m)
  tab = open_season(47)
  tab.click("Open the inn")
  tab.click("Hurry")
  run_until(tab, "Day 2, 07:00")
  tab.click("Sign: Blue door")
  run_until(tab, "Day 3, 06:00")
  tab.click("Sign: Blue door")
  wait(78s)
  wait_for_the_ending(tab)
  expect tab.texts(css("hgroup p")) == ["Season 47: 105 stars of 165"]
  expect tab.texts(css(".measures dd"))[..2] == ["97", "+8"]
  for name in ["Noor, glassblower", "Pilar, beekeeper"] {
    entry = css(".book li", showing: name)
    expect tab.has_text(entry, "★★★★★") and tab.has_text(entry, "Left alone: ★☆☆☆☆")
  }

  // It's too late for D, and the inn left alone never had the sign.
  tab.press("d")
  expect replayed(tab, 28, "Day 1, 20:00") == [] and replayed(tab, 124, "Day 3, 20:00") == []
  expect replayed(tab, 76, "Day 2, 20:00") == ["Blue door"]
  tab.click("Left alone")
  expect replayed(tab, 76, "Day 2, 20:00") == []
}

test "in season 3 a sign that's left on the blue door costs Old Bashir his bed"
    with SpareTime = Busy { refusals: 0 } {
  set_time_limit(10m)
  tab = open_season(3)
  tab.click("Open the inn")
  tab.press("d")
  expect signed(tab) == ["Blue door"]
  tab.click("Hurry")
  wait(110s)
  wait_for_the_ending(tab)
  expect tab.texts(css("hgroup > *")) == ["Season 3: 116 stars of 165", "“A dune with a chimney”"]
  expect tab.texts(css(".measures dd"))[..2] == ["126", "−10"]
  bashir = tab.texts(css(".book li", showing: "Old Bashir")).join("")
  expect bashir.ends_with("Old Bashir ☆☆☆☆☆ Day 5, 21:00 · Turned back Left alone: ★★★★★ −5")
}
