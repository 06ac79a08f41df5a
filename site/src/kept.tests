import json
import test_tabs { BrowserTab, css, wait }
import ./left_alone { SpareTime }
import ./playing { Busy, hurry_to_the_end, listed, open_season, reload, store_finish }

with test_tabs

fn figure(tab: BrowserTab, label: Str) -> Text {
  tab.texts(css("dl div", showing: label)).join("").replace("{label} ", "")
}

test "a best score that was saved with no season is still the most, and is in no season's row" {
  set_time_limit(20m)
  tab = open_season(1)
  tab.store(:local, "best-stars", "150")
  reload(tab)
  expect tab.texts(css(".to-beat p")) == ["Left alone, this inn wins 90 stars of 165."]
  hurry_to_the_end(tab)
  expect figure(tab, "Most stars yet") == "150" and figure(tab, "Best in these winds") == "90"
  wait(2s)
  expect listed(tab) == ["Season 1 90 90 level Bring your own shovel"]
}

test "two tabs that finish the same season together keep the better score"
    with SpareTime = Busy {} {
  set_time_limit(40m)
  (better, worse) = (open_season(1), open_season(1))
  playing.move_north(better, "3", 14)
  for tab in [better, worse] {
    tab.click("Open the inn")
    tab.click("Hurry")
  }

  wait(130s)
  expect worse.texts(css("hgroup p")) == ["Season 1: 90 stars of 165"]
  for tab in [better, worse] {
    expect figure(tab, "Best in these winds") == "117"
    reload(tab)
    expect tab.is_visible("Your best here: 117.")
  }
}

test "the game plays on when what's saved is damaged and nothing more can be"
    with SpareTime = Busy {} {
  set_time_limit(20m)
  tab = open_season(7)
  tab.store(:local, "best-stars", "a lot")
  tab.store_file("finishes/7-900", `{"season":7,"stars":900}`.bytes)
  tab.store_file("finishes/7-100", `{"season":7,"st`.bytes)
  store_finish(tab, Finish { season: 7, stars: 20 })
  store_finish(tab, Finish { season: 31, stars: 148, left_alone: 148 })
  reload(tab)
  expect tab.is_visible("Your best here: 20.")

  tab.set_storage_full(true)
  hurry_to_the_end(tab)
  wait(2s)
  expect figure(tab, "Most stars yet") == "148" and figure(tab, "Best in these winds") == "68"
  expect tab.stored_file("finishes/7-68") is none
  expect tab.is_visible("Your changes couldn't be saved on this device.")
  tab.click("Same winds again")
  expect tab.is_visible("Your best here: 68.")
  tab.click("Open the inn")
  wait(3s)
  expect playing.clock(tab) == "Day 1, 07:00"
}

test "a season that was kept without its figures is listed last and bare, until they're ready"
    with SpareTime = Busy { refusals: 6 } {
  set_time_limit(5m)
  tab = open_season(2)
  store_finish(tab, Finish { season: 1, stars: 117 })
  store_finish(tab, Finish { season: 7, stars: 68, left_alone: 68 })
  reload(tab)
  seventh = "Season 7 68 68 level Bring your own shovel"
  expect listed(tab) == [seventh, "Season 1 117"]
  wait(20s)
  expect listed(tab) == ["Season 1 117 90 +27 Rustic, with texture", seventh]
  expect stored_finish(tab, "1-117") == Finish { season: 1, stars: 117, left_alone: 90 }
}

test "a saved figure that's wrong is put right when its season is opened" {
  set_time_limit(3m)
  tab = open_season(7)
  store_finish(tab, Finish { season: 7, stars: 70, left_alone: 12 })
  reload(tab)
  expect listed(tab) == ["Season 7 70 68 +2 Bring your own shovel"]
}

fn stored_finish(tab: BrowserTab, key: Str) -> Finish? {
  json.try_decode<Finish>(try tab.stored_file("finishes/{key}")?.text())
}
