import test_tabs { BrowserTab, css, role, wait }
import ../left_alone { SpareTime }
import ../playing { Busy, clock, hurry_to_the_end, listed, open_season, reload, store_finish }
import ../rules/finishes { Finish }

with test_tabs, SpareTime = Busy {}

// These are the two results that the ending's tests play for.
fn store_season_1(tab: BrowserTab) {
  for stars in [117, 66] {
    store_finish(tab, Finish { season: 1, stars, left_alone: 90 })
  }
}

fn open_with_results(number: Int) -> BrowserTab {
  tab = open_season(number)
  store_season_1(tab)
  store_finish(tab, Finish { season: 31, stars: 148, left_alone: 148 })
  reload(tab)
  tab
}

test "with nothing saved, there are none yet" {
  set_time_limit(2m)
  tab = open_season(1)
  tab.click("Seasons kept")
  expect tab.is_visible("There are none yet. Finish a season to keep it.")
  tab.click("Back to the inn")
  expect tab.count(role(:dialog)) == 0
}

test "the keys can choose a season, and don't play the game behind the list" {
  set_time_limit(2m)
  tab = open_with_results(2)
  tab.press_in("Seasons kept", "enter")
  tab.press("p")
  for _ in 0..3 { tab.press("tab") }
  expect tab.is_focused("Season 31")
  tab.press("enter")
  expect tab.address() == "/?season=31" and tab.is_visible("Your best here: 148.")
  expect tab.count(role(:dialog)) == 0 and tab.is_focused("Open the inn")
}

test "the list fits a phone" {
  set_time_limit(2m)
  tab = open_with_results(2)
  tab.resize(360, 740)
  tab.click("Seasons kept")
  expect not tab.overflows_horizontally(css("dialog")) and tab.is_visible("Rustic, with texture")
  tab.click("Season 1")
  expect tab.is_visible("Your best here: 117.")
}

test "two tabs list each other's seasons by margin, and choosing one goes to its welcome"
    with SpareTime = Busy { refusals: 0 } {
  set_time_limit(20m)
  (first, other) = (open_season(31), open_season(7))
  hurry_to_the_end(first)
  store_season_1(first)
  hurry_to_the_end(other)
  expect other.is_disabled("Seasons kept")
  wait(2s)
  other.click("Seasons kept")
  other.click("Season 1")
  expect other.address() == "/?season=1" and other.is_focused("Open the inn")

  for tab in [first, other] {
    reload(tab)
    expect listed(tab) == [
      "Season 1 117 90 +27 Rustic, with texture",
      "Season 7 68 68 level Bring your own shovel",
      "Season 31 148 148 level Bring your own shovel",
    ]
  }

  first.click("Seasons kept")
  first.click("Season 7")
  expect first.address() == "/?season=7" and first.is_visible("Your best here: 68.")
}

test "a season that's restarted on its third day isn't kept" {
  set_time_limit(3m)
  tab = open_with_results(2)
  before = listed(tab)
  tab.click("Open the inn")
  tab.click("Hurry")
  wait(35s)
  expect clock(tab).starts_with("Day 3")
  tab.click("Restart the season")
  tab.click("Start over")
  expect listed(tab) == before and before.size == 2 and tab.texts(css(".to-beat p")) == []
}

test "a long list is in pages" {
  set_time_limit(3m)
  tab = open_season(1)
  for season in 1..61 {
    store_finish(tab, Finish { season, stars: 60 + season, left_alone: 90 })
  }

  reload(tab)
  tab.click("Seasons kept")
  for _ in 0..2 { tab.click("Next page") }
  expect tab.texts(css("dialog tbody tr")).last() == "Season 1 61 90 −29 A dune with a chimney"
  tab.type("Rows per page", "100")
  expect tab.count(css("dialog tbody tr")) == 60 and tab.is_visible("Rows per page")
}
