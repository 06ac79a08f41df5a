// Draws a terrain in the map's corner. A digit is a cell's going, and all else is impassable.
fn sketch(lines: [Str]) -> Terrain {
  var going = List<Going?>.filled(cell_count, none)
  for row, line in lines {
    for column, byte in line.bytes {
      if byte.to_digit(10) is some(digit) { going[row * 60 + column] = Going.of(digit) }
    }
  }

  Terrain { going }
}

test "a long easy way beats a short hard one" {
  terrain = sketch(["191", "1#1", "111"])
  expect easiest_route(terrain, 0, [2]) == some([:south, :south, :east, :east, :north, :north])
}

test "a short way wins once it's only a little harder" {
  expect easiest_route(sketch(["141", "1#1", "111"]), 0, [2]) == some([:east, :east])
}

test "the easiest goal is chosen, and not the nearest or the first" {
  expect easiest_route(sketch(["91111"]), 1, [0, 4]) == some([:east, :east, :east])
}

test "open ground is crossed diagonally" {
  expect easiest_route(sketch(["11", "11"]), 0, [61]) == some([:south_east])
}

test "a slanting barrier can't be slipped through" {
  expect easiest_route(sketch(["11#", "1#1", "#11"]), 0, [122]) is none
}

test "someone can step off an impassable cell, but not on to one" {
  terrain = sketch(["#1"])
  expect easiest_route(terrain, 0, [1]) == some([:east])
  expect easiest_route(terrain, 1, [0]) is none
}

test "there's no route to no goals, and an empty one to where you stand" {
  expect easiest_route(sketch(["11"]), 0, []) is none
  expect easiest_route(sketch(["11"]), 0, [1, 0]) == some([])
}

test "the way is found through a maze that fills the map" {
  // Every second column is a wall, with its gap at the bottom and the top in turn.
  going = List<Going?>.filled_by(cell_count, cell => {
    (column, row) = (cell % 60, cell / 60)
    gap = if column % 4 == 1 { 39 } else { 0 }
    if column % 2 == 0 or row == gap { some(1) } else { none }
  })

  // That's 30 columns to walk the length of, and two steps through each of the 29 gaps.
  expect easiest_route(Terrain { going }, 0, [58])?.size == 30 * 39 + 29 * 2
}
