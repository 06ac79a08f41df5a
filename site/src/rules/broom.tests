import ./grounds { Door }
import ./helpers { at }

test "a slab lands four cells on, in the direction of the stroke" {
  var sand = Sand(grounds.walls, [at(10, 10)]), broom = Broom()
  expect broom.sweep(edit sand, at(10, 10), :south_east) == at(14, 14)
  expect sand.depths[at(10, 10)] == 0 and sand.depths[at(14, 14)] == 1
  expect (broom.strength, broom.swept) == (29, 1)
}

test "the broom reaches the next cell, and bare ground costs nothing" {
  var sand = Sand(grounds.walls, [at(10, 10)]), broom = Broom()
  expect broom.sweep(edit sand, at(12, 10), :east) is none and broom.strength == 30
  expect broom.sweep(edit sand, at(11, 10), :east) == at(14, 10)
}

test "sand can't be swept into the inn or off the map" {
  var sand = Sand(grounds.walls, [Door.red.step, at(58, 5)]), broom = Broom()
  expect broom.sweep(edit sand, Door.red.step, :north) == at(34, 20)
  expect broom.sweep(edit sand, at(58, 5), :east) == at(58, 9)
  expect sand.total() == 2
}

test "the innkeeper tires after thirty slabs, and is rested in eighteen seconds" {
  var sand = Sand(grounds.walls, List.filled(200, at(10, 10))), broom = Broom()
  for _ in 0..50 { _ = broom.sweep(edit sand, at(10, 10), :east) }
  expect (broom.strength, broom.swept) == (0, 30)

  for tick in 1..180 { broom.rest(tick) }
  expect broom.strength == 29
  for tick in 180..400 { broom.rest(tick) }
  expect broom.strength == 30
}
