import random
import ./fences { Fence }
import ./going { terrain_of }
import ./grid { Direction, column_of }
import ./helpers { at, played_to }
import ./sand { Sand }
import ./season { Season }

fn depths(slabs: [Cell]) -> List<Int> {
  all.map(place => place.reading(Sand(grounds.walls, slabs).depths, Fences()).depth)
}

test "each place goes by its own step" {
  expect depths([]) == [0, 0, 0, 0, 0]
  expect depths([at(19, 19), at(41, 19), at(41, 19), at(49, 25), at(30, 21)]) == [1, 0, 2, 1, 0]
}

test "sand only counts against the road where it lies right across" {
  expect depths([at(4, 30), at(4, 30), at(4, 31), at(4, 31)])[4] == 0
  expect depths([at(4, 30), at(4, 30), at(4, 31), at(4, 31), at(4, 32)])[4] == 1
}

test "while the road is fenced, its depth is that of the sand alone" {
  sand = Sand(grounds.walls, [at(4, 30), at(4, 30), at(4, 31), at(4, 31)])
  var fences = Fences()
  expect fences.move(1, Fence { middle: at(4, 32), along: :east })
  expect Place.road.reading(sand.depths, fences) is Reading { cover: :sandy, depth: 2, .. }
  expect fences.move(0, Fence { middle: at(11, 30), along: :south })
  expect Place.road.reading(sand.depths, fences) is Reading { cover: :fenced, depth: 0, .. }
}

test "at noon on season 1's second day, the road's button starts on the drift that cuts it" {
  season = played_to(Season(1), 600)
  spot = Place.road.reading(season.sand.depths, season.fences).spot
  expect season.sand.depths[spot] == 4 and column_of(spot) is 35 | 36
}

expect [0, 1, 2, 3, 4].map(depth => cover_of(depth)) == [:clear, :clear, :sandy, :sandy, :buried]

// Whether a guest could walk from the west edge to the east on the road alone.
fn can_walk_the_road(fences: Fences, sand: Sand) -> Bool {
  terrain = terrain_of(sand, fences.posts())
  var to_visit =
    grounds.road_cells.filter(cell => column_of(cell) == 0 and terrain.going[cell] is not none)
  var reached = Set.of(to_visit)
  while to_visit.pop() is some(cell) {
    if column_of(cell) == 59 { return true }
    for way in Direction.all {
      next = terrain.step(cell, way)?.to else continue
      if reached.has(next) or not grounds.road_cells.has(next) { continue }
      reached.add(next)
      to_visit.push(next)
    }
  }

  false
}

fn expect_true_readings(fences: Fences, sand: Sand) {
  readings = all.map(place => place.reading(sand.depths, fences))
  by_sand = readings.map(it => cover_of(it.depth))
  road = if can_walk_the_road(fences, Sand(grounds.walls)) { by_sand[4] } else { :fenced }
  expect readings.map(it => it.cover) == by_sand[..4] + [road]
}

test "the road reads Fenced just when it can't be walked, wherever one fence stands near it" {
  set_time_limit(2m)
  sand = Sand(grounds.walls)
  for cell in at(0, 22)..=at(59, 38) {
    for along in [Direction.east, :south_east, :south, :south_west] {
      var fences = Fences()
      if fences.move(0, Fence { middle: cell, along }) { expect_true_readings(fences, sand) }
    }
  }
}

test "the same holds of fences that stand close together, whatever the sand" (seed: u16) {
  var rng = random.new(seed), fences = Fences()
  near = grid.center_of(grounds.road_cells[rng.below(grounds.road_cells.size)])
  sand = Sand(grounds.walls, List.filled(rng.below(120), grid.cell_near(near)))
  for _ in 0..8 {
    middle = grid.cell_near(near + grid.point(rng.normal(), rng.normal()) * 4.0)
    _ = fences.move(rng.below(4), Fence { middle, along: Direction.all[rng.below(8)] })
    expect_true_readings(fences, sand)
  }
}

test "the road reads Buried just when sand keeps a guest from walking it" (seed: u16) {
  var rng = random.new(seed), fences = Fences(), slabs = List<Cell>()
  near = grid.center_of(grounds.road_cells[rng.below(grounds.road_cells.size)])
  for _ in 0..8 {
    heap = grid.cell_near(near + grid.point(rng.normal(), rng.normal()) * 2.0)
    slabs.extend(List.filled(rng.below(25), heap))
    sand = Sand(grounds.walls, slabs)
    middle = grid.cell_near(near + grid.point(rng.normal(), rng.normal()) * 4.0)
    _ = fences.move(0, Fence { middle, along: Direction.all[rng.below(8)] })

    cover = Place.road.reading(sand.depths, fences).cover
    expect cover == :fenced or (cover == :buried) == not can_walk_the_road(fences, sand)
  }
}
