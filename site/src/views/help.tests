import test_tabs { css }
import ../left_alone { SpareTime }
import ../playing { Busy, open_season }
import ../rules/guest_book { grievances, stars_for }
import ../rules/helpers { played_to_the_end }
import ../rules/season { Season }

with test_tabs, SpareTime = Busy {}

test "each figure in the help is the least that its grievance really costs a guest" {
  set_time_limit(3m)
  tab = open_season(1)
  tab.click("How to play")
  listed = tab.texts(css(".grievances li"))
  expect listed.size == Grievance.all.size

  // In this season, each grievance comes to someone who has no other that they could have been
  // spared.
  stays = played_to_the_end(Season(7)).register.departures.map(it => it.stay)
  for index, grievance in Grievance.all {
    best = stays.filter(stay => grievances(stay).has(grievance)).map(stars_for).max()
      else panic("nobody had that grievance")
    expect listed[index].cut(',').0 == "{grievance.label} −{5 - best}"
  }
}

test "the help explains the inn left alone, the titles and the seasons kept" {
  set_time_limit(2m)
  tab = open_season(1)
  tab.click("How to play")
  expect tab.texts(css(".titles li")) == [
    "A dune with a chimney for doing worse",
    "Bring your own shovel for less than a quarter",
    "Rustic, with texture for a quarter",
    "Worth the detour for half",
    "The jewel of the desert road for three quarters",
  ]
  for words in ["Left alone is", "Your margin is", "the L key", "“Seasons kept” lists"] {
    expect tab.has_text(css("dialog"), words)
  }
}

test "the help explains the sign, and lists its key" {
  set_time_limit(2m)
  tab = open_season(1)
  tab.click("How to play")
  for words in ["“Next door, please”", "can't reach a free bed elsewhere", "D moves it on"] {
    expect tab.has_text(css("dialog"), words)
  }

  expect tab.is_visible("Move the sign on")
}
