// The broom, as the keys hold it.
import test_tabs { BrowserTab, TestColor, css, wait }
import ./left_alone { SpareTime }
import ./playing {
  Busy, clock, heard, open_paused, open_season, play_until_shut_in, point_at_cell, strength,
}
import ./rules/grid { column_of, row_of }
import ./rules/helpers { at, played_to }
import ./rules/news { guest_in_the_news }
import ./rules/season { Season }

with test_tabs, SpareTime = Busy {}

fn hold(tab: BrowserTab, key: Str, times: Int) {
  if times <= 0 { return }
  tab.key_down(key)
  for _ in 1..times { tab.key_repeat(key) }
  tab.key_up(key)
}

fn move_by(tab: BrowserTab, columns: Int, rows: Int) {
  hold(tab, if columns < 0 { "left" } else { "right" }, columns.abs())
  hold(tab, if rows < 0 { "up" } else { "down" }, rows.abs())
}

// Walks the broom east, and gives what a screen reader is told of each cell's depth.
fn sound_row(tab: BrowserTab, length: Int) -> List<Int> {
  var depths = List<Int>()
  for _ in 0..length {
    depths.push(
      heard(tab).cut_last(',').1?.strip_suffix(" deep")?.trim().to_int() else panic("no depth")
    )
    tab.press("right")
  }

  depths
}

test "B starts at Sister Oda, R turns the broom, S sweeps one slab and Escape puts it down" {
  set_time_limit(3m)
  tab = open_season(1)
  play_until_shut_in(tab)
  tab.press("b")
  expect heard(tab) == "Broom: column 30, row 20, pointing north, 10 deep"
  for key in ["r", "r"] { tab.press(key) }
  expect heard(tab) == "Broom: column 30, row 20, pointing east, 10 deep"
  tab.press("s")
  expect strength(tab) == "29 slabs"
  for key in ["escape", "s"] { tab.press(key) }
  expect strength(tab) == "29 slabs" and heard(tab) == ""

  var model = played_to(Season(1), 1965)
  unswept = copy model.sand.depths
  model.sweep(at(30, 20), :east)
  changed = List
    .filled_by(grid.cell_count, cell => cell)
    .filter(cell => model.sand.depths[cell] != unswept[cell])
  expect changed.size == 2
  for cell in changed {
    tab.press("b")
    move_by(tab, column_of(cell) - 31, row_of(cell) - 20)
    expect sound_row(tab, 3) == model.sand.depths[cell - 1..cell + 2]
  }
}

test "the broom starts on whoever is pleading, and points down that day's wind" {
  set_time_limit(12m)
  tab = open_season(1)
  tab.click("Open the inn")
  tab.click("Hurry")
  wait(97500ms)
  tab.click("Pause")
  expect clock(tab) == "Day 7, 08:00"
  expect tab.texts(css(".notices .urgent"))[0].ends_with("“I can't get to the well!”")

  model = played_to(Season(1), 2925)
  guest = guest_in_the_news(model) else panic("nobody is stuck")
  (column, row, depth) = (column_of(guest.at), row_of(guest.at), model.sand.depths[guest.at])
  expect guest.stay.door == :blue
  tab.press("b")
  expect heard(tab) == "Broom: column {column}, row {row}, pointing south-west, {depth} deep"
}

test "S does what a pointer does, on sand, beside it, on bare ground and at the map's edge" {
  set_time_limit(5m)
  (by_keys, by_pointer) = (open_paused(), open_paused())
  var last = (30, 20)
  by_keys.press("b")
  for (column, row, left) in [(30, 20, 30), (30, 3, 29), (26, 3, 28), (30, 0, 27)] {
    point_at_cell(by_pointer, column, row)
    by_pointer.pointer_down()
    by_pointer.pointer_up()
    move_by(by_keys, column - last.0, row - last.1)
    by_keys.press("s")
    last = (column, row)
    expect strength(by_keys) == "{left} slabs" and strength(by_pointer) == "{left} slabs"
  }

  by_pointer.press("b")
  move_by(by_pointer, -4, -17)
  move_by(by_keys, -4, 3)
  swept = sound_row(by_keys, 10)
  expect swept == sound_row(by_pointer, 10) and swept != Season(1).sand.depths[at(26, 3)..at(36, 3)]
}

test "the broom stops at the edges, a held R turns it once, and a held S sweeps until it's spent" {
  set_time_limit(5m)
  tab = open_paused()
  tab.press("b")
  expect heard(tab) == "Broom: column 30, row 20, pointing east, 0 deep"
  move_by(tab, 35, 25)
  hold(tab, "r", 3)
  expect heard(tab) == "Broom: column 59, row 39, pointing south-east, 0 deep"
  move_by(tab, -65, -45)
  expect heard(tab) == "Broom: column 0, row 0, pointing south-east, 0 deep"

  move_by(tab, 9, 7)
  hold(tab, "s", 4)
  expect strength(tab) == "26 slabs"
  hold(tab, "s", 30)
  expect strength(tab) == "0 slabs"
}

test "the broom and a fence are never both in hand" {
  set_time_limit(2m)
  tab = open_paused()
  for key in ["2", "b", "up", "r", "escape", "up"] { tab.press(key) }
  expect tab.is_visible("Fence 2: column 19, row 36, running east")
  for key in ["b", "2", "up"] { tab.press(key) }
  expect heard(tab) == "" and tab.is_visible("Fence 2: column 19, row 35, running east")

  // A fence that's being carried goes back, as it does for Escape.
  point_at_cell(tab, 41, 36)
  tab.pointer_down()
  point_at_cell(tab, 41, 6)
  tab.press("b")
  tab.pointer_up()
  expect heard(tab) != "" and tab.is_visible("Fence 4: column 41, row 36, running east")
}

test "a press on the map or a restart puts the broom down, but opening, pausing and the help don't" {
  set_time_limit(2m)
  tab = open_season(1)
  for key in ["b", "p", "p", "?"] { tab.press(key) }
  expect tab.is_visible("Take up the broom") and tab.is_visible("Sweep a slab")
  tab.press("escape")
  expect heard(tab) == "Broom: column 30, row 20, pointing east, 0 deep"

  point_at_cell(tab, 5, 37)
  tab.pointer_down()
  tab.pointer_up()
  expect heard(tab) == ""

  tab.press("b")
  tab.click("Restart the season")
  tab.press("escape")
  expect heard(tab) != ""
  tab.click("Restart the season")
  tab.click("Start over")
  expect heard(tab) == ""
}

test "a screen reader hears what the wind has done to the broom's cell" {
  set_time_limit(2m)
  tab = open_season(1)
  tab.click("Open the inn")
  tab.press("b")
  expect heard(tab).ends_with(" 0 deep")
  wait(20100ms)
  expect heard(tab).ends_with(" 3 deep")
}

fn is_marked(tab: BrowserTab, column: F64, row: F64) -> Bool {
  wait(500ms)
  cell = tab.bounding_box(css("canvas")).width / 60.0
  tab.color_at(css("canvas"), column * cell, row * cell)
    == TestColor { r: 255, g: 255, b: 255, a: 255 }
}

test "the map shows the broom's cell and which way it points" {
  set_time_limit(2m)
  tab = open_paused()
  tab.press("b")
  move_by(tab, 4, 3)
  expect is_marked(tab, 33.9, 23.5)
    and is_marked(tab, 36.0, 23.5)
    and not is_marked(tab, 34.5, 25.0)
  for key in ["r", "r"] { tab.press(key) }
  expect is_marked(tab, 34.5, 25.0) and not is_marked(tab, 36.0, 23.5)

  move_by(tab, 0, 16)
  expect is_marked(tab, 34.5, 38.5)
  tab.press("escape")
  expect not is_marked(tab, 34.5, 38.5)
}

test "B ends a sweep by the pointer, even while the pointer stays down" {
  set_time_limit(2m)
  tab = open_paused()
  point_at_cell(tab, 9, 7)
  tab.pointer_down()
  wait(500ms)
  tab.press("b")
  expect strength(tab) == "23 slabs"
  wait(2s)
  expect strength(tab) == "23 slabs"
  expect heard(tab) == "Broom: column 30, row 20, pointing east, 0 deep"
}

test "hiding the tab leaves the broom in hand, and a right click puts down the broom but no fence" {
  set_time_limit(2m)
  tab = open_paused()
  tab.press("b")
  tab.hide()
  tab.show()
  expect heard(tab) != ""
  tab.right_click(css("canvas"))
  expect heard(tab) == ""

  tab.press("2")
  tab.right_click(css("canvas"))
  tab.press("up")
  expect tab.is_visible("Fence 2: column 19, row 35, running east")
}

test "neither Escape nor a fence's key ends a sweep by the pointer" {
  set_time_limit(2m)
  tab = open_paused()
  point_at_cell(tab, 9, 7)
  tab.pointer_down()
  for key in ["escape", "2"] { tab.press(key) }
  wait(500ms)
  tab.pointer_up()
  tab.press("up")
  expect strength(tab) == "23 slabs" and tab.is_visible("Fence 2: column 19, row 36, running east")
}
