import test_tabs { BrowserTab, css, wait }
import ../left_alone { SpareTime }
import ../playing { Busy, clock, open_season }
import ../rules/guest_book { total_stars }
import ../rules/helpers { played_to_the_end }
import ../rules/season { Season }

with test_tabs

fn to_beat(tab: BrowserTab) -> List<Text> { tab.texts(css(".to-beat p")) }

test "the welcome says what the inn wins left alone, and nothing moves when it does" {
  set_time_limit(3m)
  for (number, stars) in [(1, 90), (7, 68), (31, 148)] {
    tab = open_season(number)
    button = tab.bounding_box("Open the inn")
    expect to_beat(tab) == []
    wait(1s)
    expect to_beat(tab) == ["Left alone, this inn wins {stars} stars of 165."]
    expect tab.bounding_box("Open the inn") == button
    tab.close()
  }
}

test "after several quick presses of Other winds, the only figure is that of the address" {
  set_time_limit(3m)
  tab = open_season(1)
  wait(1s)
  for _ in 0..4 {
    tab.click("Other winds")
    expect to_beat(tab) == []
  }

  wait(1s)
  number = tab.address().strip_prefix("/?season=")?.to_int() else panic("no season")
  stars = total_stars(played_to_the_end(Season(number)).register.departures)
  expect stars != 90 and to_beat(tab) == ["Left alone, this inn wins {stars} stars of 165."]
}

test "the inn opens without waiting for the figure, which is tried again until it comes"
    with SpareTime = Busy { refusals: 2 } {
  set_time_limit(3m)
  tab = open_season(1)
  wait(1s)
  expect to_beat(tab) == []
  tab.click("Open the inn")
  wait(5s)
  expect clock(tab) == "Day 1, 08:00"
  tab.click("Restart the season")
  tab.click("Start over")
  expect to_beat(tab) == []
  wait(5s)
  expect to_beat(tab) == ["Left alone, this inn wins 90 stars of 165."]
}
