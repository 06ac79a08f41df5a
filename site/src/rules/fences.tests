import ./grid { point }
import ./helpers { at }

test "a fence has nine posts in a line, or seven on a slant" {
  expect Fence { middle: at(10, 5), along: :east }.posts()
    == [6, 7, 8, 9, 10, 11, 12, 13, 14].map(x => at(x, 5))
  slanting = Fence { middle: at(10, 5), along: :south_west }
  expect slanting.posts()
    == [at(13, 2), at(12, 3), at(11, 4), at(10, 5), at(9, 6), at(8, 7), at(7, 8)]
}

test "the fences begin where they're allowed to be" {
  fences = Fences()
  for id, fence in fences.all { expect fences.has_room(id, fence) }
}

test "a fence can't be put off the map, on a building, on a step or across another" {
  var fences = Fences()
  expect fences.move(1, Fence { middle: at(10, 10), along: :south })
  before = copy fences
  for middle in [at(3, 5), at(56, 5), at(12, 16), at(44, 23), at(30, 20), at(53, 25), at(14, 6)] {
    expect not fences.move(0, Fence { middle, along: :east })
  }

  expect fences == before
}

test "a fence can go right up to the edge, or overlap where it was" {
  var fences = Fences()
  expect fences.move(0, Fence { middle: at(4, 0), along: :east })
  expect fences.move(0, Fence { middle: at(5, 0), along: :east })
}

test "a press finds the nearer of two fences, and none from far off" {
  var fences = Fences()
  expect fences.move(0, Fence { middle: at(10, 5), along: :east })
  expect fences.move(1, Fence { middle: at(10, 7), along: :east })
  expect fences.near(point(12.0, 6.2), 1.5) == some(0)
  expect fences.near(point(12.0, 6.8), 1.5) == some(1)
  expect fences.near(point(17.0, 5.5), 1.5) is none
}

test "a fence skips the angles and the places where it has no room" {
  var fences = Fences()
  expect fences.move(0, Fence { middle: at(30, 12), along: :east })
  expect fences.turned(0) is none
  expect fences.nudged(0, :south)?.middle == at(30, 21)

  expect fences.move(0, Fence { middle: at(30, 3), along: :south_east })
  expect fences.turned(0)?.along == :south_west
  expect fences.nudged(0, :north) is none
}

test "two slanting fences can't cross between their posts, but their ends can meet" {
  var fences = Fences()
  expect fences.move(0, Fence { middle: at(20, 5), along: :south_east })
  for along in [Direction.south_west, :north_east] {
    allowed = List
      .filled_by(17, index => 12 + index)
      .filter(column => { fences.has_room(1, Fence { middle: at(column, 5), along }) })

    expect allowed == [12, 13, 27, 28]
  }

  expect fences.move(1, Fence { middle: at(21, 5), along: :south_east })
}

test "a fence can't stand on any doorstep, but can stand just in front of it" {
  for step in [at(19, 19), at(30, 20), at(41, 19), at(49, 25)] {
    expect not Fences().has_room(0, Fence { middle: step, along: :east })
    expect Fences().has_room(0, Fence { middle: step + 60, along: :east })
  }
}
