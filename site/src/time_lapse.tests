import test_tabs { BrowserTab, css, wait }
import ./left_alone { SpareTime }
import ./playing {
  Busy, clock, color_of_cell, hurry_to_the_end, move_north, open_calm, open_season,
  wait_for_the_ending,
}

with test_tabs

fn moment(tab: BrowserTab) -> Text { tab.texts(css(".time-lapse span")).join("") }
fn whose(tab: BrowserTab) -> List<Text> { tab.texts(css(".notices p")) }
fn picture(tab: BrowserTab) -> List<Text> { tab.texts(css("#replayed li")) }

// Whether any of a few cells along fence 3's line is painted as dark as wood.
fn has_fence_at(tab: BrowserTab, row: Int) -> Bool {
  [28, 29, 31, 32].any(column => color_of_cell(tab, column, row).r < 150)
}

test "the time-lapse switches to the inn left alone, at the same moment" {
  set_time_limit(40m)
  tab = open_season(1)
  move_north(tab, "3", 14)
  tab.press("l")
  hurry_to_the_end(tab)
  expect not tab.is_checked("Left alone") and whose(tab) == ["Your inn"]

  // Switching doesn't stop it, and it runs on to the later end.
  tab.click("Left alone")
  expect tab.is_visible("Pause the time-lapse") and whose(tab) == ["The inn left alone"]
  expect tab.attribute(css("#fence-places"), "aria-live") == "off"
  tab.click("Left alone")
  wait(20s)
  expect moment(tab) == "Check-out, 04:00" and tab.is_visible("Play the time-lapse")

  // The player's inn has been still since 19:00, when the other had guests to see off.
  at_its_end = picture(tab)
  tab.type("Time-lapse", "364")
  expect moment(tab) == "Check-out, 20:00" and picture(tab) == at_its_end
  expect at_its_end.last() == "Guests: 0 outside, 0 in bed"
  tab.press("l")
  expect moment(tab) == "Check-out, 20:00" and picture(tab).last() != at_its_end.last()
  tab.press("l")

  tab.type("Time-lapse", "196")
  expect moment(tab) == "Day 5, 08:00" and picture(tab).has("Red door: 8 deep")
  expect tab.is_visible("Fence 3: column 30, row 22, running east")
  expect has_fence_at(tab, 22) and not has_fence_at(tab, 36)
  tab.press_in("Time-lapse", "l")
  expect tab.is_checked("Left alone") and whose(tab) == ["The inn left alone"]
  expect has_fence_at(tab, 36) and not has_fence_at(tab, 22)
  expect tab.value("Time-lapse") == "196" and tab.is_visible("Play the time-lapse")
  expect moment(tab) == "Day 5, 08:00" and picture(tab).has("Red door: 10 deep")
  expect tab.is_visible("Fence 3: column 30, row 36, running east")
  expect tab.attribute(css("#fence-places"), "aria-live") == "polite"

  tab.press_in("Left alone", "l")
  expect whose(tab) == ["Your inn"]
  tab.press_in("Left alone", "space")
  expect whose(tab) == ["The inn left alone"]

  tab.resize(360, 740)
  expect not tab.overflows_horizontally(css("html"))
    and tab.bounding_box("Time-lapse").width > 200.0
  expect tab.bounding_box(css(".time-lapse span")).height < 30.0

  // It's off again at the next ending.
  tab.click("Same winds again")
  expect whose(tab) == [] and picture(tab) == []
  hurry_to_the_end(tab)
  expect not tab.is_checked("Left alone") and whose(tab) == ["Your inn"]
}

test "the last day has no tomorrow's wind, and with less motion the time-lapse waits to be played"
    with SpareTime = Busy {} {
  set_time_limit(10m)
  tab = open_calm()
  tab.click("Open the inn")
  tab.click("Hurry")
  wait(97500ms)
  tab.click("Pause")
  expect clock(tab) == "Day 7, 08:00" and tab.is_disabled("Tomorrow's wind")
  tab.press("t")
  expect tab.attribute("Tomorrow's wind", "aria-pressed") == "false"
  expect not tab.is_visible("The arrows and shelters are tomorrow's.")

  tab.click("Resume")
  wait_for_the_ending(tab)
  wait(3s)
  expect moment(tab) == "Day 1, 06:00"
  tab.click("Play the time-lapse")
  wait(2s)
  expect moment(tab) == "Night 1, 02:00" and tab.is_visible("Pause the time-lapse")
}
