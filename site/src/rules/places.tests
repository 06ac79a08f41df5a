import ./going { cover_of }
import ./helpers { at }

fn depths(slabs: [Cell]) -> List<Int> { all.map(place => place.depth(Sand(grounds.walls, slabs))) }

test "each place goes by its own step" {
  expect depths([]) == [0, 0, 0, 0, 0]
  expect depths([at(19, 19), at(41, 19), at(41, 19), at(49, 25), at(30, 21)]) == [1, 0, 2, 1, 0]
}

test "sand only counts against the road where it lies right across" {
  expect depths([at(4, 30), at(4, 30), at(4, 31), at(4, 31)])[4] == 0
  expect depths([at(4, 30), at(4, 30), at(4, 31), at(4, 31), at(4, 32)])[4] == 1
}

expect [0, 1, 2, 3, 4].map(depth => cover_of(depth)) == [:clear, :clear, :sandy, :sandy, :buried]
