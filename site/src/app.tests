import test_tabs { css, open_tab, wait }
import ./playing { clock, color_of_cell, open_season }

with test_tabs

test "the clock waits for the inn to open, and stops for a pause" {
  tab = open_season(1)
  wait(3s)
  expect clock(tab) == "Day 1, 06:00"
  tab.click("Open the inn")
  wait(5s)
  expect clock(tab) == "Day 1, 08:00"
  tab.click("Pause")
  wait(5s)
  expect clock(tab) == "Day 1, 08:00"
  tab.click("Resume")
  wait(2s)
  expect clock(tab) == "Day 1, 09:00"
}

test "hurrying runs three times as fast, and dawn brings the wind that was forecast" {
  tab = open_season(1)
  expect tab.texts(css(".now span")) == ["Breeze from the west"]
  expect tab.attribute(css("ol li:nth-child(2)"), "aria-label")
    == "Day 2: Stiff wind from the south-west"
  tab.click("Open the inn")
  tab.click("Hurry")
  wait(16500ms)
  expect clock(tab) == "Day 2, 06:00"
  expect tab.texts(css(".now span")) == ["Stiff wind from the south-west"]
  expect tab.texts(css("li[aria-current] small")) == ["Day 2"]
}

test "an address with no good season number gets one" {
  for address in ["/", "/?season=sand", "/?season=-4", "/?season=99999999999999999999"] {
    tab = open_tab(address)
    number = tab.address().strip_prefix("/?season=")?.to_int() else 0
    expect 1 <= number <= 9999
    tab.close()
  }
}

test "the map can show tomorrow's wind, until that wind comes" {
  tab = open_season(1)
  tab.click("Tomorrow's wind")
  expect tab.texts(css(".notices p")) == ["The arrows and shelters are tomorrow's."]

  // The fourth fence is edge on to today's wind, and will shelter this cell from the south-west.
  ahead = color_of_cell(tab, 44, 33)
  tab.press("t")
  now = color_of_cell(tab, 44, 33)
  expect ahead.r - ahead.b < 20 and now.r - now.b > 35

  tab.press("t")
  tab.click("Open the inn")
  tab.click("Hurry")
  wait(12s)
  expect tab.texts(css(".notices p")).last() == "At dawn: Stiff wind from the south-west"
  expect tab.attribute("Tomorrow's wind", "aria-pressed") == "true"
  wait(4500ms)
  expect tab.attribute("Tomorrow's wind", "aria-pressed") == "false"
}
