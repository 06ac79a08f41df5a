import test_tabs { BrowserTab, css, wait }
import ../left_alone { SpareTime }
import ../playing { Busy, clock, move_north, open_season }

with test_tabs

fn heading(tab: BrowserTab) -> List<Text> { tab.texts(css(".book header :is(.score, .margin)")) }

// The newest entry's guest, their stars, and what they gave left alone.
fn newest(tab: BrowserTab) -> List<Text> {
  tab.texts(css(".book li:first-child :is(cite, cite + .stars, .left-alone > span)"))
}

fn wait_for_entries(tab: BrowserTab, count: Int) {
  while tab.count(css("blockquote")) < count { wait(250ms) }
}

// In a hurry, two guests could sign between one look and the next, so this slows down at dawn.
fn hurry_until(tab: BrowserTab, day: Str) {
  tab.click("Hurry")
  while not clock(tab).starts_with(day) { wait(1s) }
  tab.click("Hurry")
}

test "each guest is set against themselves left alone, whenever they signed there" {
  set_time_limit(20m)
  tab = open_season(1)
  move_north(tab, "3", 14)
  expect tab.is_visible("Fence 3: column 30, row 22, running east")
  tab.click("Open the inn")
  wait(1s)
  expect heading(tab) == []

  hurry_until(tab, "Day 3")
  wait_for_entries(tab, 6)
  expect newest(tab) == ["Idris, courier", "★☆☆☆☆", "Left alone: ★★★★☆", "−3"]
  expect heading(tab) == ["★ 25 of 30", "−3"]

  hurry_until(tab, "Day 5")
  wait_for_entries(tab, 13)
  expect newest(tab) == ["Sister Oda", "★★★★☆", "Left alone: ★☆☆☆☆", "+3"]
  expect tab.texts(css(".book small"))[0].starts_with("Day 5, 11:00")
  expect heading(tab) == ["★ 52 of 65", "+3"]
  expect tab.name_of(css("li:first-child .left-alone .stars")) == "1 star"

  tab.click("Hurry")
  while not tab.is_visible("Samir, camel doctor") { wait(2s) }
  samir = tab.texts(css(".book li", showing: "Samir, camel doctor")).join("")
  expect samir.contains("★★★★★") and samir.ends_with("Left alone: ☆☆☆☆☆ · Turned back +5")

  // An arrow goes with every margin but a level one.
  margins = tab.texts(css(".book .margin"))
  expect tab.count(css(".book .margin svg")) == margins.count(it => it != "level")
}

test "the book leaves out the inn left alone until it's ready, and then catches up"
    with SpareTime = Busy { refusals: 6 } {
  set_time_limit(12m)
  tab = open_season(31)
  tab.click("Open the inn")
  tab.click("Hurry")
  wait_for_entries(tab, 1)
  expect heading(tab).size == 1 and tab.count(css(".left-alone")) == 0
  wait(15s)
  expect heading(tab)[1] == "level" and tab.count(css(".left-alone")) == tab.count(css("cite"))
}
