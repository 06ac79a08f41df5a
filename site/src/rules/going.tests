import ./helpers { at, heap }

test "paving is easier than open ground, and each slab makes either harder" {
  (road, open) = (at(4, 31), at(10, 5))
  expect [0, 1, 2].map(slabs => going_on(road, slabs)) == [some(3), some(5), some(7)]
  expect [0, 1, 2].map(slabs => going_on(open, slabs)) == [some(5), some(7), some(9)]
}

test "a diagonal step costs more than a straight one" {
  terrain = terrain_of(Sand(grounds.walls), [])
  expect terrain.step(at(10, 5), :east)?.effort == 50
  expect terrain.step(at(10, 5), :south_east)?.effort == 70
}

fn going_on(cell: Cell, slabs: Int) -> Int? { try terrain_of(heap(cell, slabs), []).going[cell] }
