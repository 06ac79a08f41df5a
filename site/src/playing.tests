// Shared steps for the page's tests.
import json
import test_tabs { BrowserTab, TestColor, css, open_blank_tab, wait }
import ./left_alone { SpareTime }
import ./rules/finishes { Finish }

// In a test, the inn left alone takes ten seconds to work out, so those that aren't about it put it
// off. The page asks again every five seconds, and by default it's refused for a day.
pub data Busy { refusals: Int = 17_280 }

pub Busy is SpareTime {
  fn wait(edit self) -> SpareTime.wait {
    if @refusals == 0 { return :free }
    @refusals -= 1
    :busy
  }
}

// Painting is slow without a GPU, so these tests get by on few frames.
pub fn open_season(number: Int) -> BrowserTab {
  tab = open_blank_tab()
  tab.resize(1280, 800)
  tab.visit("/?season={number}")
  tab.set_frame_rate(4)
  tab
}

pub fn reload(tab: BrowserTab) {
  tab.reload()
  tab.set_frame_rate(4)
  wait(1s)
}

// With less motion, no streak of dust can cross a pixel that's being read.
pub fn open_calm(number: Int = 1) -> BrowserTab {
  tab = open_season(number)
  tab.set_reduced_motion(true)
  reload(tab)
  tab
}

// Opens the inn and stops the clock at once, so that only the broom moves sand.
pub fn open_paused() -> BrowserTab {
  tab = open_season(1)
  tab.click("Open the inn")
  tab.click("Pause")
  tab
}

pub fn clock(tab: BrowserTab) -> Text { tab.texts(css(".now strong")).join("") }

pub fn strength(tab: BrowserTab) -> Text { tab.texts(css(".broom output")).join("") }

// What a screen reader is told of the broom that the keys hold.
pub fn heard(tab: BrowserTab) -> Text { tab.texts(css("#broom-place")).join("") }

// Gives the middle of a cell in the canvas's pixels.
pub fn pixel_of(tab: BrowserTab, column: Int, row: Int) -> (F64, F64) {
  cell = tab.bounding_box(css("canvas")).width / 60.0
  ((F64(column) + 0.5) * cell, (F64(row) + 0.5) * cell)
}

pub fn point_at_cell(tab: BrowserTab, column: Int, row: Int) {
  (x, y) = pixel_of(tab, column, row)
  tab.point_at(css("canvas"), x, y)
}

pub fn color_of_cell(tab: BrowserTab, column: Int, row: Int) -> TestColor {
  wait(500ms)
  (x, y) = pixel_of(tab, column, row)
  tab.color_at(css("canvas"), x, y)
}

// Opens the inn, and pauses after a whole number of seconds.
pub fn play_until(tab: BrowserTab, seconds: Int) {
  tab.click("Open the inn")
  wait(1s * seconds + 100ms)
  tab.click("Pause")
}

// Pauses season 1 at Day 5, 08:00, when Sister Oda is shut in at the red door.
pub fn play_until_shut_in(tab: BrowserTab) {
  tab.click("Open the inn")
  tab.click("Hurry")
  wait(65500ms)
  tab.click("Pause")
  expect clock(tab) == "Day 5, 08:00"
}

// Chooses a fence by its key, and moves it north.
pub fn move_north(tab: BrowserTab, fence: Str, rows: Int) {
  tab.press(fence)
  for _ in 0..rows { tab.press("up") }
}

pub fn has_ended(tab: BrowserTab) -> Bool { tab.is_visible("New season") }

pub fn wait_for_the_ending(tab: BrowserTab, between_looks: Duration = 1s) {
  while not has_ended(tab) { wait(between_looks) }
}

// Leaves the inn to itself for the rest of the season.
pub fn hurry_to_the_end(tab: BrowserTab) {
  tab.click("Open the inn")
  tab.click("Hurry")
  wait(110s)
  wait_for_the_ending(tab)
}

// Saves a finish as another tab would.
pub fn store_finish(tab: BrowserTab, finish: Finish) {
  tab.store_file("finishes/{finish.key()}", json.encode(finish).bytes)
}

// Opens "Seasons kept", and reads its rows.
pub fn listed(tab: BrowserTab) -> List<Text> {
  tab.click("Seasons kept")
  rows = tab.texts(css("dialog tbody tr"))
  tab.click("Back to the inn")
  rows
}
