import ./helpers { at }

fn past_one_fence(toward: Direction, along: Direction) -> Airflow {
  Airflow(toward, [Fence { middle: at(12, 28), along }])
}

fn ahead(cell: Cell, direction: Direction, cells: Int) -> Cell {
  at(grid.column_of(cell) + direction.dx * cells, grid.row_of(cell) + direction.dy * cells)
}

test "in any wind, a fence across it shelters its lee and quickens both ends" {
  for toward in Direction.all {
    air = past_one_fence(toward, toward.turned(2))
    lee = ahead(at(12, 28), toward, 3)
    to_lane = if toward.is_diagonal() { 4 } else { 6 }
    expect air.speeds[lee] == 0.15
    expect air.speeds[ahead(lee, toward.turned(2), to_lane)] == 1.9
    expect air.speeds[ahead(lee, toward.turned(-2), to_lane)] == 1.9
    expect air.speeds[ahead(at(12, 28), toward, -3)] == 1.0
  }
}

test "a fence that's edge on to the wind changes nothing" {
  for toward in Direction.all { expect past_one_fence(toward, toward) == Airflow(toward, []) }
}

test "a slanting fence's shelter follows its slant" {
  air = past_one_fence(:east, :south_east)
  expect air.speeds[at(13, 26)] == 0.15 and air.speeds[at(13, 30)] == 1.0
}

test "a gap between two fences is the fastest place of all" {
  pair = [Fence { middle: at(10, 5), along: :south }, Fence { middle: at(10, 17), along: :south }]
  expect Airflow(:east, pair).speeds[at(12, 11)] == top_speed
}

test "shelter ends where the drift is as tall as the fence" {
  air = past_one_fence(:east, :south)
  expect air.speed_over(at(15, 28), 6) == 0.15 and air.speed_over(at(15, 28), 7) == 1.0
}

test "the doors are in the inn's lee when the wind is from the north" {
  expect Airflow(:south, []).speeds[grounds.Door.red.step] == 0.5
  expect Airflow(:north, []).speeds[grounds.Door.red.step] == 1.0
}

test "each of four fences has its shelter" {
  middles = [at(5, 5), at(25, 5), at(45, 5), at(5, 30)]
  air = Airflow(:east, middles.map(middle => Fence { middle, along: :south }))
  for middle in middles { expect air.speeds[ahead(middle, :east, 3)] == 0.15 }
}
