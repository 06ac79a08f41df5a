import test_tabs { css, open_tab, wait }
import ./playing { clock, open_season }

with test_tabs

test "the clock waits for the inn to open, and stops for a pause" {
  tab = open_season(1)
  wait(3s)
  expect clock(tab) == "Day 1, 06:00"
  tab.click("Open the inn")
  wait(5s)
  expect clock(tab) == "Day 1, 08:00"
  tab.click("Pause")
  wait(5s)
  expect clock(tab) == "Day 1, 08:00"
  tab.click("Resume")
  wait(2s)
  expect clock(tab) == "Day 1, 09:00"
}

test "hurrying runs three times as fast, and dawn brings the wind that was forecast" {
  tab = open_season(1)
  expect tab.texts(css(".now span")) == ["Breeze from the west"]
  expect tab.attribute(css("ol li:nth-child(2)"), "aria-label")
    == "Day 2: Stiff wind from the south-west"
  tab.click("Open the inn")
  tab.click("Hurry")
  wait(16500ms)
  expect clock(tab) == "Day 2, 06:00"
  expect tab.texts(css(".now span")) == ["Stiff wind from the south-west"]
  expect tab.texts(css("li[aria-current] small")) == ["Day 2"]
}

test "an address with no good season number gets one" {
  for address in ["/", "/?season=sand", "/?season=-4", "/?season=99999999999999999999"] {
    tab = open_tab(address)
    number = tab.address().strip_prefix("/?season=")?.to_int() else 0
    expect 1 <= number <= 9999
    tab.close()
  }
}
