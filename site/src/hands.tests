import test_tabs { BrowserTab, css, wait }
import ./left_alone { SpareTime }
import ./playing { Busy, clock, color_of_cell, open_paused, open_season, pixel_of, point_at_cell }

with test_tabs, SpareTime = Busy {}

fn fence(tab: BrowserTab, number: Int) -> Text {
  tab.texts(css("#fence-places li"))[number - 1].replace("Fence {number}: ", "")
}

fn pick_up(tab: BrowserTab, column: Int, row: Int) {
  point_at_cell(tab, column, row)
  tab.pointer_down()
}

test "a dragged fence keeps the place where it was gripped, and takes its shelter with it" {
  set_time_limit(2m)
  tab = open_season(1)
  sheltered = color_of_cell(tab, 14, 23)
  pick_up(tab, 11, 21)
  point_at_cell(tab, 34, 21)
  tab.pointer_up()
  expect fence(tab, 1) == "column 34, row 24, running south"

  // Bare ground is redder than it's blue, and a shelter's tint evens that out.
  (left, moved) = (color_of_cell(tab, 14, 23), color_of_cell(tab, 37, 23))
  expect sheltered.r - sheltered.b < 20 and moved.r - moved.b < 20 and left.r - left.b > 35
}

test "a click turns a fence, even if it wobbles" {
  set_time_limit(2m)
  tab = open_season(1)
  pick_up(tab, 11, 24)
  (x, y) = pixel_of(tab, 11, 24)
  tab.point_at(css("canvas"), x + 3.0, y - 2.0)
  tab.pointer_up()
  expect fence(tab, 1) == "column 11, row 24, running south-west"
}

test "a fence that's dragged away and back again isn't turned" {
  set_time_limit(2m)
  tab = open_season(1)
  pick_up(tab, 11, 24)
  point_at_cell(tab, 8, 24)
  point_at_cell(tab, 11, 24)
  tab.pointer_up()
  expect fence(tab, 1) == "column 11, row 24, running south"
}

test "a fence that's dropped on the inn stays at the last place that had room" {
  set_time_limit(2m)
  tab = open_season(1)
  pick_up(tab, 30, 36)
  point_at_cell(tab, 30, 21)
  point_at_cell(tab, 30, 19)
  warning = color_of_cell(tab, 26, 19)
  expect warning.r - warning.g > 80
  tab.pointer_up()
  expect fence(tab, 3) == "column 30, row 21, running east"
}

test "a fence can be turned while it's carried, and Escape puts it back" {
  set_time_limit(2m)
  tab = open_season(1)
  pick_up(tab, 19, 36)
  point_at_cell(tab, 25, 6)
  tab.press("r")
  expect fence(tab, 2) == "column 25, row 6, running south-east"
  tab.press("escape")
  point_at_cell(tab, 28, 6)
  tab.pointer_up()
  expect fence(tab, 2) == "column 19, row 36, running east"
}

test "a second finger doesn't steal a fence, and a canceled touch puts it back" {
  set_time_limit(2m)
  tab = open_season(1)
  ((x, y), (other_x, other_y)) = (pixel_of(tab, 19, 36), pixel_of(tab, 41, 36))
  tab.finger_down(css("canvas"), x, y)
  tab.finger_move(css("canvas"), x, pixel_of(tab, 19, 32).1)
  tab.finger_down(css("canvas"), other_x, other_y, finger: 2)
  tab.finger_move(css("canvas"), other_x, other_y - 60.0, finger: 2)
  tab.finger_up(finger: 2)
  expect fence(tab, 2) == "column 19, row 32, running east"
  expect fence(tab, 4) == "column 41, row 36, running east"
  tab.cancel_touch()
  expect fence(tab, 2) == "column 19, row 36, running east"
}

test "the keys choose, move and turn a fence, and say when it can't turn" {
  set_time_limit(2m)
  tab = open_season(1)
  tab.press("up")
  for key in ["4", "right", "right", "up", "r"] { tab.press(key) }
  expect fence(tab, 4) == "column 43, row 35, running south-east"
  expect fence(tab, 1) == "column 11, row 24, running south"

  for key in ["3", "down", "down", "down", "down", "r"] { tab.press(key) }
  expect fence(tab, 3) == "column 30, row 39, running east"
  expect tab.is_visible("There's no room to turn that fence. Move it into the open first.")
}

test "opening the help in the middle of a drag puts the fence back, and the next drag works" {
  set_time_limit(2m)
  tab = open_season(1)
  pick_up(tab, 19, 36)
  point_at_cell(tab, 25, 6)
  tab.press("?")
  tab.pointer_up()
  tab.press("escape")
  expect fence(tab, 2) == "column 19, row 36, running east"

  pick_up(tab, 19, 36)
  point_at_cell(tab, 19, 34)
  tab.pointer_up()
  expect fence(tab, 2) == "column 19, row 34, running east"
}

test "one Escape lets go of a fence after a click on Open the inn, Pause or a sign button" {
  set_time_limit(2m)
  tab = open_season(1)
  for button in ["Open the inn", "Pause", "Sign: Blue door"] {
    tab.click(button)
    tab.press("2")
    wait(1s)
    for key in ["escape", "up"] { tab.press(key) }
    expect fence(tab, 2) == "column 19, row 36, running east"
  }
}

test "the keys neither choose nor move a fence during a drag, and then move the one that was dragged" {
  set_time_limit(2m)
  tab = open_paused()
  pick_up(tab, 41, 36)
  point_at_cell(tab, 41, 8)
  for key in ["2", "up"] { tab.press(key) }
  expect fence(tab, 4) == "column 41, row 8, running east"
  expect fence(tab, 2) == "column 19, row 36, running east"
  tab.pointer_up()
  tab.press("up")
  expect fence(tab, 4) == "column 41, row 7, running east"
  expect fence(tab, 2) == "column 19, row 36, running east"
}

test "a chosen fence is still chosen after a restart" {
  set_time_limit(2m)
  tab = open_paused()
  tab.press("2")
  tab.click("Restart the season")
  tab.click("Start over")
  tab.press("up")
  expect tab.is_visible("Open the inn") and fence(tab, 2) == "column 19, row 35, running east"
}

test "hiding the tab stops the clock, and puts back a fence that's being dragged" {
  set_time_limit(2m)
  tab = open_season(1)
  tab.click("Open the inn")
  wait(5s)
  expect clock(tab) == "Day 1, 08:00"
  tab.hide()
  wait(1m)
  tab.show()

  // It's the first frame that would make up the lost minute.
  wait(500ms)
  expect clock(tab) == "Day 1, 08:00"

  tab.click("Pause")
  pick_up(tab, 41, 36)
  point_at_cell(tab, 41, 8)
  expect fence(tab, 4) == "column 41, row 8, running east"
  tab.hide()
  tab.show()
  expect fence(tab, 4) == "column 41, row 36, running east"
  tab.pointer_up()
  expect fence(tab, 4) == "column 41, row 36, running east"
}
