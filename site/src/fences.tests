import ./grid { point }
import ./helpers { at }

test "a fence has seven posts in a line, or five on a slant" {
  expect Fence { middle: at(10, 5), along: :east }.posts()
    == [7, 8, 9, 10, 11, 12, 13].map(x => at(x, 5))
  slanting = Fence { middle: at(10, 5), along: :south_west }
  expect slanting.posts() == [at(12, 3), at(11, 4), at(10, 5), at(9, 6), at(8, 7)]
}

test "the fences begin where they're allowed to be" {
  fences = Fences()
  for id, fence in fences.all { expect fences.has_room(id, fence) }
}

test "a fence can't be put off the map, on a building, on a step or across another" {
  var fences = Fences()
  expect fences.move(1, Fence { middle: at(10, 10), along: :south })
  before = copy fences
  for middle in [at(2, 5), at(57, 5), at(17, 15), at(42, 23), at(30, 20), at(48, 24), at(13, 7)] {
    expect not fences.move(0, Fence { middle, along: :east })
  }

  expect fences == before
}

test "a fence can go right up to the edge, or overlap where it was" {
  var fences = Fences()
  expect fences.move(0, Fence { middle: at(3, 0), along: :east })
  expect fences.move(0, Fence { middle: at(4, 0), along: :east })
}

test "a press finds the nearer of two fences, and none from far off" {
  var fences = Fences()
  expect fences.move(0, Fence { middle: at(10, 5), along: :east })
  expect fences.move(1, Fence { middle: at(10, 7), along: :east })
  expect fences.near(point(12.0, 6.2), 1.5) == some(0)
  expect fences.near(point(12.0, 6.8), 1.5) == some(1)
  expect fences.near(point(16.0, 5.5), 1.5) is none
}
