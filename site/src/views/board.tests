import test_tabs { BoundingBox, BrowserTab, TestColor, css, wait }
import ../left_alone { SpareTime }
import ../playing {
  Busy, clock, color_of_cell, heard, open_calm, open_season, pixel_of, play_until,
  play_until_shut_in,
}
import ../rules/calendar { ticks_per_second }
import ../rules/grid { Cell, Direction, column_of, neighbor, row_of }
import ../rules/helpers { played_to }
import ../rules/season { Season }

with test_tabs, SpareTime = Busy {}

fn color_at(tab: BrowserTab, cell: Cell, above: Int = 0) -> TestColor {
  (x, y) = pixel_of(tab, column_of(cell), row_of(cell) - above)
  tab.color_at(css("canvas"), x, y)
}

fn around(depths: [Int], cell: Cell) -> List<Int> {
  Direction.all.map(way => depths[neighbor(cell, way) else cell]) + [depths[cell]]
}

test "dunes, bare ground and guests are drawn where the rules have them" {
  set_time_limit(2m)
  tab = open_calm()
  play_until(tab, 16)
  wait(3s)
  model = played_to(Season(1), 16 * ticks_per_second)

  // Nothing but sand and ground is in these rows.
  cells = List<Cell>.filled_by(120, index => 120 + index * 3)
  deep = cells.filter(cell => around(model.sand.depths, cell).all(depth => depth >= 3))
  bare = cells.filter(cell => around(model.sand.depths, cell).sum() == 0)
  expect deep.size >= 5 and bare.size >= 5
  for color in deep.map(cell => color_at(tab, cell)) { expect color.r - color.b > 80 }
  for color in bare.map(cell => color_at(tab, cell)) { expect color.r - color.b < 60 }

  // The third guest wears green, and stands about two cells tall.
  walker = model.register.guests.first_where(guest => guest.id == 2) else panic("no third guest")
  expect walker.stage == :arriving
  nearby =
    [walker.at, walker.from].flat_map(cell => [color_at(tab, cell), color_at(tab, cell, above: 1)])
  expect nearby.has(TestColor { r: 31, g: 122, b: 102, a: 255 })
}

test "a door shows until sand has climbed over it" {
  set_time_limit(2m)
  tab = open_calm()
  expect color_of_cell(tab, 30, 19).g < 80

  tab.click("Open the inn")
  tab.click("Hurry")
  wait(18s)
  tab.click("Pause")
  wait(2s)
  expect tab.texts(css(".cover span"))[1] == "Buried"
  expect color_of_cell(tab, 30, 19).g > 90
}

test "a guest who is shut in names their door, and shows it in place of a drop of water" {
  set_time_limit(12m)
  tab = open_calm()
  play_until_shut_in(tab)
  expect tab.texts(css(".notices .urgent")) == ["Sister Oda: “I can't get out of the red door!”"]
  expect color_of_cell(tab, 30, 17) == TestColor { r: 194, g: 59, b: 50, a: 255 }
}

// A plea is a pale disc, three cells above its guest.
fn shows_plea(tab: BrowserTab, column: Int, row: Int) -> Bool {
  wait(500ms)
  (x, y) = pixel_of(tab, column, row - 3)
  tab.color_at(css("canvas"), x + 10.0, y) == TestColor { r: 255, g: 250, b: 240, a: 255 }
}

test "Mei stops pleading as soon as she's dug out, though the clock is stopped" {
  set_time_limit(3m)
  tab = open_calm(number: 6)
  play_until(tab, 50)
  expect clock(tab) == "Day 2, 07:00" and shows_plea(tab, 30, 20)
  expect tab.texts(css(".notices .urgent"))
    == ["Mei, astronomer: “I can't get out of the red door!”"]
  expect tab.texts(css(".cover small"))[1] == "5 deep"

  tab.click("Sweep: Red door")
  expect tab.texts(css(".cover small"))[1] == "2 deep"
  expect tab.texts(css(".notices p")) == ["Paused. You can still move fences."]
  expect not shows_plea(tab, 30, 20)
}

test "once Zahra is dug out, the notice and the broom go to Osei" {
  set_time_limit(5m)
  tab = open_calm()
  play_until(tab, 145)
  expect clock(tab) == "Day 4, 06:00"
  expect tab.texts(css(".notices .urgent"))
    == ["Zahra, rug dealer: “I can't get out of the green door!”"]

  for _ in 0..2 { tab.click("Sweep: Green door") }
  expect tab.texts(css(".notices .urgent"))
    == ["Osei, piano tuner: “I can't get out of the blue door!”"]
  expect shows_plea(tab, 19, 19) and not shows_plea(tab, 41, 19)
  tab.press("b")
  expect heard(tab).starts_with("Broom: column 19, row 19,")
}

// Says whether there's wood at each of 21 points, down a line that's `west` of the first fence.
fn wood_along(tab: BrowserTab, west: F64) -> List<Bool> {
  cell = tab.bounding_box(css("canvas")).width / 60.0
  List.filled_by(21, index => {
    tab.color_at(css("canvas"), (11.5 - west) * cell, (20.5 + F64(index) * 0.1) * cell).r < 160
  })
}

test "a fence that runs north to south has two rails, and daylight between its slats" {
  set_time_limit(2m)
  tab = open_calm()
  wait(500ms)
  for rail in [0.36, 0.9] { expect wood_along(tab, rail).all(is_wood => is_wood) }
  between = wood_along(tab, 0.63)
  gaps = List.filled_by(20, index => between[index] and not between[index + 1])
  expect gaps.count(is_gap => is_gap) >= 4 and between.count(is_wood => is_wood) <= 12
}

const phones = [(390, 800), (360, 740), (844, 390), (667, 375)]

// Where the map is, and the first of the buttons that a finger may be on.
fn layout(tab: BrowserTab) -> List<BoundingBox> {
  [tab.bounding_box(css("canvas")), tab.bounding_box("Sweep: Blue door")]
}

test "on a phone the notices keep off the map, and nothing moves when they come" {
  set_time_limit(3m)
  tab = open_season(1)
  tab.resize(390, 800)
  at_first = tab.bounding_box(css("canvas"))
  tab.click("Open the inn")
  expect tab.count(css(".notices p")) == 0 and tab.bounding_box(css("canvas")) == at_first
  var layouts = List<List<BoundingBox>>()
  for (width, height) in phones {
    tab.resize(width, height)
    layouts.push(layout(tab))
  }

  tab.resize(390, 800)
  tab.click("Restart the season")
  tab.click("Start over")
  play_until_shut_in(tab)
  expect tab.texts(css(".notices p"))
    == ["Paused. You can still move fences.", "Sister Oda: “I can't get out of the red door!”"]
  for index, (width, height) in phones {
    tab.resize(width, height)
    expect layout(tab) == layouts[index] and not tab.overflows_horizontally(css("html"))
    notices = tab.bounding_boxes(css(".notices p"))
    others = [tab.bounding_box(css("canvas")), tab.bounding_box(css("ol[aria-label=Forecast]"))]
    expect not notices[0].overlaps(notices[1])
    for notice in notices {
      expect others.all(other => not notice.overlaps(other))
      expect notice.y + notice.height <= F64(height)
    }
  }
}
