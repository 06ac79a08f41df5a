import test_tabs { BoundingBox, BrowserTab, css, open_tab, role, wait }
import ./left_alone { SpareTime }
import ./playing { Busy, clock, color_of_cell, open_paused, open_season, reload }

with test_tabs, SpareTime = Busy {}

test "the clock waits for the inn to open, and stops for a pause" {
  set_time_limit(2m)
  tab = open_season(1)
  wait(3s)
  expect clock(tab) == "Day 1, 06:00"
  tab.click("Open the inn")
  wait(5s)
  expect clock(tab) == "Day 1, 08:00"
  tab.click("Pause")
  wait(5s)
  expect clock(tab) == "Day 1, 08:00"
  tab.click("Resume")
  wait(2s)
  expect clock(tab) == "Day 1, 09:00"
}

test "hurrying runs three times as fast, and dawn brings the wind that was forecast" {
  set_time_limit(2m)
  tab = open_season(1)
  expect tab.texts(css(".now span")) == ["Breeze from the west"]
  expect tab.attribute(css("ol li:nth-child(2)"), "aria-label")
    == "Day 2: Stiff wind from the south-west"
  tab.click("Open the inn")
  tab.click("Hurry")
  wait(16500ms)
  expect clock(tab) == "Day 2, 06:00"
  expect tab.texts(css(".now span")) == ["Stiff wind from the south-west"]
  expect tab.texts(css("li[aria-current] small")) == ["Day 2"]
}

test "an address with no good season number gets one" {
  set_time_limit(2m)
  for address in ["/", "/?season=sand", "/?season=-4", "/?season=99999999999999999999"] {
    tab = open_tab(address)
    number = tab.address().strip_prefix("/?season=")?.to_int() else 0
    expect 1 <= number <= 9999
    tab.close()
  }
}

test "the map can show tomorrow's wind, until that wind comes" {
  set_time_limit(2m)
  tab = open_season(1)
  tab.click("Tomorrow's wind")
  expect tab.texts(css(".notices p")) == ["The arrows and shelters are tomorrow's."]

  // The fourth fence is edge on to today's wind, and will shelter this cell from the south-west.
  ahead = color_of_cell(tab, 44, 33)
  tab.press("t")
  now = color_of_cell(tab, 44, 33)
  expect ahead.r - ahead.b < 20 and now.r - now.b > 35

  tab.press("t")
  tab.click("Open the inn")
  tab.click("Hurry")
  wait(12s)
  expect tab.texts(css(".notices p")).last() == "At dawn: Stiff wind from the south-west"
  expect tab.attribute("Tomorrow's wind", "aria-pressed") == "true"
  wait(4500ms)
  expect tab.attribute("Tomorrow's wind", "aria-pressed") == "false"
}

test "the clock stops while the help is open, and goes on afterward" {
  set_time_limit(2m)
  tab = open_season(1)
  tab.click("Open the inn")
  tab.press("?")
  wait(3s)
  expect tab.is_visible("No water −3, counting the wait") and clock(tab) == "Day 1, 06:00"
  tab.click("Back to the inn")
  wait(3s)
  expect clock(tab) == "Day 1, 07:00"
}

test "restarting asks first, and then puts the fences back and keeps the winds" {
  set_time_limit(2m)
  tab = open_season(1)
  for key in ["2", "up", "p"] { tab.press(key) }
  wait(3s)
  tab.click("Restart the season")
  wait(3s)
  tab.click("Cancel")
  expect clock(tab) == "Day 1, 07:00" and tab.is_visible("Fence 2: column 19, row 35, running east")

  tab.click("Restart the season")
  tab.click("Start over")
  wait(3s)
  expect clock(tab) == "Day 1, 06:00" and tab.is_visible("Fence 2: column 19, row 36, running east")
  expect tab.address() == "/?season=1" and tab.is_visible("Open the inn")
}

test "other winds get an address that brings them back" {
  set_time_limit(2m)
  tab = open_season(1)
  tab.click("Other winds")
  other = winds(tab)
  expect tab.address() != "/?season=1" and other != winds(open_season(1))
  tab.reload()
  expect winds(tab) == other
}

fn winds(tab: BrowserTab) -> List<Text?> {
  List.filled_by(7, day => tab.attribute(css("ol li:nth-child({day + 1})"), "aria-label"))
}

test "the page fits a phone and a small laptop" {
  set_time_limit(2m)
  tab = open_season(1)
  tab.click("Open the inn")
  tab.resize(360, 740)
  expect not tab.overflows_horizontally(css("html"))
  tab.resize(1280, 640)
  forecast = tab.bounding_box(css("ol[aria-label=Forecast]"))
  expect forecast.y + forecast.height <= 640.0 and not tab.overflows_horizontally(css("html"))
}

const names_in_play = [
  "Tomorrow's wind", "Resume", "Hurry", "Restart the season", "How to play", "Sign: Blue door",
  "Sign: Red door", "Sign: Green door", "Sweep: Blue door", "Sweep: Red door", "Sweep: Green door",
  "Sweep: Well", "Sweep: Road",
]

// Rests the pointer on a button, and gives the place of its tooltip.
fn tooltip_of(tab: BrowserTab, button: Str) -> BoundingBox {
  tab.hover(css("h1"))
  tab.hover(button)
  wait(500ms)
  tab.bounding_box(css(".floating-panel"))
}

test "no tooltip comes between the pointer and a button, in a wide window or a narrow one" {
  set_time_limit(5m)
  tab = open_paused()
  tab.resize(each(1280, 390), 900)
  buttons = names_in_play.map(name => role(:button, name))
  expect buttons.size == tab.count(css("button"))

  var covered = 0
  for rested_on in buttons {
    tip = tooltip_of(tab, rested_on)
    for button in buttons {
      box = tab.bounding_box(button)
      if not tip.overlaps(box) { continue }
      expect tooltip_of(tab, rested_on) == tip

      // This fails if anything but the button is in the middle of what the tooltip covers.
      x = (max(tip.x, box.x) + min(tip.x + tip.width, box.x + box.width)) / 2.0
      y = (max(tip.y, box.y) + min(tip.y + tip.height, box.y + box.height)) / 2.0
      tab.point_at(button, x - box.x, y - box.y)
      covered += 1
    }
  }

  expect covered > 0
}

test "random clicking breaks nothing" {
  set_time_limit(3m)
  tab = open_season(1)
  tab.run_random_steps(40)
  expect tab.is_visible("The Dunes Want In")
}

test "the forecast's arrows point the way that the wind goes" {
  set_time_limit(2m)
  tab = open_season(1)

  // An arrow that isn't turned points north. These winds are from the west and the south-west.
  for day, degrees in [90, 45] {
    style = tab.attribute(css("ol li:nth-child({day + 1}) svg"), "style") else ""
    expect style.contains("rotate: {degrees}deg")
  }
}

test "a reload asks first once the inn is open, paused or not, and restarting only asks once" {
  set_time_limit(2m)
  tab = open_season(1)
  tab.click("Other winds")
  tab.reload()
  expect tab.browser_messages() == []

  tab.click("Open the inn")
  reload(tab)
  expect tab.browser_messages() == ["Leave site?"]

  tab.click("Open the inn")
  tab.click("Hurry")
  wait(17s)
  tab.click("Pause")
  expect clock(tab).starts_with("Day 2")
  tab.reload()
  expect tab.browser_messages() == ["Leave site?", "Leave site?"]

  tab.click("Open the inn")
  tab.click("Restart the season")
  tab.click("Start over")
  expect tab.is_visible("Open the inn") and tab.count(role(:dialog)) == 0
  tab.reload()
  expect tab.browser_messages().size == 2 and tab.stored_keys(:local) == []
}
