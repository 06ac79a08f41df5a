import ./helpers { at }

const open_ground = List.filled(cell_count, false)

fn row_through(sand: Sand, cell: Cell) -> List<Int> { sand.depths[cell - 2..cell + 3] }

test "two slabs stack, and a third slides off" {
  middle = at(30, 20)
  expect row_through(Sand(open_ground, [middle, middle]), middle) == [0, 0, 2, 0, 0]

  heap = Sand(open_ground, [middle, middle, middle])
  expect heap.depths[middle] == 2 and heap.total() == 3
}

test "sand poured in one place spreads into a cone" {
  middle = at(30, 20)
  cone = Sand(open_ground, List.filled(200, middle))
  expect cone.total() == 200
  expect cone.depths.max() == cone.depths[middle] and 7 <= cone.depths[middle] <= 9
  expect cone.depths[at(30, 15)] == 0 and cone.depths[at(35, 20)] == 0
}

test "digging at the foot of a heap brings its top down" {
  var sand = Sand(open_ground, List.filled(200, at(30, 20)))
  peak = sand.depths[at(30, 20)]
  for _ in 0..80 {
    if sand.depths[at(32, 20)] > 0 { sand.shift(at(32, 20), at(5, 5)) }
  }

  expect sand.depths[at(30, 20)] < peak and sand.total() == 200
}

test "a wall holds sand back, and none gets inside it" {
  walls = List.filled_by(cell_count, cell => cell % 60 == 31)
  sand = Sand(walls, List.filled(100, at(30, 20)) + [at(31, 20)])
  expect sand.depths[at(30, 20)] > 4
  expect sand.depths[at(31, 20)] == 0 and sand.depths[at(32, 20)] == 0
  expect sand.total() == 100
}

test "slabs are counted as they come and go" {
  var sand = Sand(open_ground, [at(59, 3)])
  sand.blow_in(at(0, 7))
  sand.blow_in(at(0, 8))
  sand.blow_out(at(59, 3))
  expect (sand.at_start, sand.blown_in, sand.blown_out, sand.total()) == (1, 2, 1, 2)
}
