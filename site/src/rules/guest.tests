import ./fences { Fence }
import ./going { terrain_of }
import ./helpers { at, heap }

const bare = Sand(grounds.walls)

// Lets a guest go about their business in sand that keeps still, and returns the cells they stood
// in.
fn walk_for(
  edit guest: Guest,
  ticks: Int,
  sand: Sand,
  doors: [Door] = Door.all,
  fences: [Fence] = [],
  sign: Door? = none,
) -> ignorable List<Cell> {
  terrain = terrain_of(sand, fences.flat_map(fence => fence.posts()))
  var trail = List<Cell>()
  for tick in 0..ticks {
    if guest.pass_time(sand, tick) { guest.decide(terrain, sand, doors, sign, tick) }
    trail.push(guest.at)
  }

  trail
}

test "on a clear day a guest keeps to the road, sleeps, drinks and leaves" {
  var guest = Guest(0, Gate.west.cell, 200)
  trail = walk_for(edit guest, 150, bare)
  expect guest.stage == :asleep(:blue) and trail.all(cell => grounds.paved[cell])

  expect walk_for(edit guest, 450, bare).has(grounds.well_step)
  expect guest.stage == :gone and guest.at == at(59, 32)
  expect guest.stay == Stay { door: :blue, has_had_water: true }
}

test "a guest goes round a dune on the road, and remembers it" {
  var guest = Guest(0, Gate.west.cell, 900)
  dune = heap(at(10, 31), 250)
  trail = walk_for(edit guest, 300, dune)
  expect guest.stage == :asleep(:blue) and guest.stay.rough_steps >= 8
  expect trail.all(cell => dune.depths[cell] <= 3)
}

test "a guest passes a door that's buried or full, and takes the next" {
  var first = Guest(0, Gate.west.cell, 900), second = Guest(1, Gate.west.cell, 900)
  walk_for(edit first, 300, heap(Door.blue.step, 40))
  walk_for(edit second, 300, bare, doors: [:green])
  expect first.stage == :asleep(:red) and second.stage == :asleep(:green)
}

test "a guest with no way in waits six seconds, and then turns back" {
  var guest = Guest(0, Gate.east.cell, 900)
  blocked = heap(Door.red.step, 40)
  walk_for(edit guest, 60, blocked, doors: [:red])
  expect guest.stage == :arriving
  walk_for(edit guest, 5, blocked, doors: [:red])
  expect guest.stage == :gone and guest.stay.has_turned_back and guest.stay.door is none
}

test "a door that's dug out at the last moment saves the booking" {
  var guest = Guest(0, Gate.east.cell, 900)
  walk_for(edit guest, 60, heap(Door.red.step, 40), doors: [:red])
  walk_for(edit guest, 200, bare, doors: [:red])
  expect guest.stage == :asleep(:red) and not guest.stay.has_turned_back
}

test "fences can shut a guest out too" {
  var guest = Guest(0, Gate.west.cell, 900)
  pen = [
    Fence { middle: at(3, 28), along: :south_east },
    Fence { middle: at(3, 35), along: :south_west },
  ]
  walk_for(edit guest, 70, bare, fences: pen)
  expect guest.stay.has_turned_back
}

test "a buried well sends a guest away thirsty" {
  var guest = Guest(0, Gate.east.cell, 100)
  walk_for(edit guest, 600, heap(grounds.well_step, 60), doors: [:red])
  expect guest.stage == :gone and guest.stay.door == :red
  expect not guest.stay.has_had_water and not guest.stay.has_turned_back
}

test "a guest only remembers being shut in if they still are when they give up on water" {
  (door, well) = (heap(Door.red.step, 60), heap(grounds.well_step, 60))
  for (first, last, was_shut_in) in [(door, door, true), (door, well, false), (well, well, false)] {
    var guest = Guest(0, Door.red.step, 0)
    walk_for(edit guest, 90, first)
    expect guest.stage == :fetching_water
    walk_for(edit guest, 20, last)
    expect guest.stage == :leaving and not guest.stay.has_had_water
    expect guest.stay.was_shut_in == was_shut_in
  }
}

test "a sleeper only minds their own door being buried" {
  var guest = Guest(0, Gate.west.cell, 900)
  walk_for(edit guest, 150, bare)
  walk_for(edit guest, 5, heap(Door.red.step, 40))
  expect guest.stay.ticks_buried == 0
  walk_for(edit guest, 5, heap(Door.blue.step, 40))
  expect guest.stay.ticks_buried == 5
}

test "a traveler comes round a dune that has buried the road's end" {
  expect way_in(:west, terrain_of(bare, []), Door.all) == Gate.west.cell

  dune = heap(Gate.west.cell, 150)
  start = way_in(:west, terrain_of(dune, []), Door.all)
  expect grid.column_of(start) == 0 and dune.depths[start] <= 3
  expect 3 <= (grid.row_of(start) - 31).abs() <= 6
}

// Blocks the whole of the west edge, but for these rows.
fn entry_row(open_rows: [Int]) -> Int {
  blocked = List.filled_by(40, row => row).filter(row => not open_rows.has(row))
  grid.row_of(way_in(:west, terrain_of(bare, blocked.map(row => at(0, row))), Door.all))
}

test "a traveler finds any gap up to 12 cells from the road's end, and takes the nearest" {
  for row in 19..40 { expect entry_row([row]) == row }
  expect entry_row([18]) == 31
  expect entry_row([25, 36]) == 36 and entry_row([27, 37]) == 27
}

test "a traveler passes over a gap that leads nowhere" {
  pen = [at(0, 30), at(1, 31), at(0, 32)]
  expect way_in(:west, terrain_of(bare, pen + [at(0, 29)]), Door.all) == at(0, 33)
}

test "a guest waits for exactly three hours, and remembers all of it" {
  var guest = Guest(0, Gate.east.cell, 900)
  walk_for(edit guest, 60, bare, doors: [])
  expect guest.stage == :arriving and guest.stay.ticks_waited == 60
  walk_for(edit guest, 1, bare, doors: [])
  expect guest.stay == Stay { has_turned_back: true, ticks_waited: 60 }
}

test "sand two slabs deep on a path makes a rough step, and one slab doesn't" {
  for slabs, rough_steps in [0, 0, 1] {
    var guest = Guest(0, at(30, 24), 900)
    walk_for(edit guest, 60, heap(Door.red.step, slabs), doors: [:red])
    expect guest.stay == Stay { door: :red, rough_steps }
  }
}

test "a sleeper doesn't mind a door that's only sandy" {
  var guest = Guest(0, Door.red.step, 900)
  (sandy, buried) = (heap(Door.red.step, 8), heap(Door.red.step, 16))
  expect sandy.depths[Door.red.step] == 3 and buried.depths[Door.red.step] == 4
  walk_for(edit guest, 10, sandy)
  expect guest.stage == :asleep(:red) and guest.stay.ticks_buried == 0
  walk_for(edit guest, 10, buried)
  expect guest.stay.ticks_buried == 10
}

test "a guest gets up on time, unless they've had less than two hours in bed" {
  for (due, wakes) in [(100, 100), (10, 40)] {
    var guest = Guest(0, Door.red.step, due)
    walk_for(edit guest, wakes, bare)
    expect guest.stage == :asleep(:red)
    _ = guest.pass_time(bare, wakes)
    expect guest.stage == :fetching_water
  }
}

test "a step takes as long as it's hard" {
  var on_path = Guest(0, at(30, 27), 900), off_path = Guest(1, at(10, 5), 900)
  off_path.stage = :leaving

  // At 14 a tick, a step on paving takes 30 and one on open ground takes 50 or 70.
  expect walk_for(edit on_path, 12, bare, doors: [:red]).map(grid.row_of)
    == [26, 26, 25, 25, 24, 24, 23, 23, 22, 22, 21, 21]
  expect Set.of(walk_for(edit off_path, 12, bare)).size <= 4
}

test "a guest leaves by the side of the road when its middle is blocked at both ends" {
  var guest = Guest(0, Door.red.step, 0)
  down_the_middle = [
    Fence { middle: at(4, 31), along: :east },
    Fence { middle: at(55, 33), along: :east },
  ]
  walk_for(edit guest, 400, bare, fences: down_the_middle)
  expect guest.stay == Stay { door: :red, has_had_water: true }
  expect guest.stage == :gone and grid.column_of(guest.at) == 59
}

// Blocks the whole of the west and east edges, but for these cells.
fn edges_open_at(open: [Cell]) -> Terrain {
  edges = List.filled_by(40, row => at(0, row)) + List.filled_by(40, row => at(59, row))
  terrain_of(bare, edges.filter(cell => not open.has(cell)))
}

fn leaver(from: Cell) -> Guest { Guest { ..Guest(0, from, 0), stage: :leaving } }

// Returns the guest as they are when they've gone.
fn see_out(take guest: Guest, terrain: Terrain) -> Guest {
  for tick in 0..1000 {
    if guest.pass_time(bare, tick) { guest.decide(terrain, bare, [], none, tick) }
  }

  expect guest.stage == :gone
  guest
}

test "a guest leaves by any gap up to 12 cells from a road's end, and waits if it's further" {
  set_time_limit(2m)
  for (column, first_row) in [(0, 19), (59, 21)] {
    start = at(if column == 0 { 3 } else { 56 }, 25)
    for row in 0..40 {
      guest = see_out(leaver(start), edges_open_at([at(column, row)]))
      expect (guest.at, guest.stay.ticks_waited)
        == if row >= first_row { (at(column, row), 0) } else { (start, 60) }
    }
  }
}

test "a guest takes the paving however far it is, and otherwise the easiest way round" {
  (near, far, paving) = (at(59, 25), at(0, 29), at(0, 30))
  expect see_out(leaver(near), edges_open_at([near, paving])).at == paving
  expect see_out(leaver(at(50, 28)), edges_open_at([far, near])).at == near
  expect see_out(leaver(at(10, 28)), edges_open_at([far, near])).at == far
}

test "a guest who's going round turns back to the paving as soon as it opens" {
  var guest = leaver(at(55, 22))
  guest.decide(edges_open_at([at(59, 22)]), bare, [], none, 0)
  expect guest.at == at(56, 22)
  expect see_out(guest, edges_open_at([at(59, 22), at(59, 34)])).at == at(59, 34)
}

test "the sign sends a guest to the easiest of the other doors, from either end of the road" {
  cases: List<(Gate, Door, Door)> = [
    (:west, :blue, :red), (:west, :red, :blue), (:west, :green, :blue),
    (:east, :blue, :green), (:east, :red, :green), (:east, :green, :red),
  ]
  for (gate, sign, bed) in cases {
    var guest = Guest(0, gate.cell, 900)
    walk_for(edit guest, 200, bare, sign: sign)
    expect guest.stage == :asleep(bed) and guest.stay.ticks_waited == 0
  }
}

test "a guest who has reached the step still goes next door, and comes back if the sign is moved" {
  var guest = Guest(0, Door.blue.step, 900)
  walk_for(edit guest, 10, bare, sign: :blue)
  expect guest.stage == :arriving and guest.at != Door.blue.step
  walk_for(edit guest, 30, bare, sign: :red)
  expect guest.stage == :asleep(:blue)
}

test "a guest takes the sign's door without waiting, if the others are full or out of reach" {
  cases: List<(Sand, List<Door>)> = [(bare, [:blue]), (heap(Door.red.step, 40), [:blue, :red])]
  for (sand, doors) in cases {
    var guest = Guest(0, Gate.west.cell, 900)
    walk_for(edit guest, 200, sand, doors: doors, sign: :blue)
    expect guest.stage == :asleep(:blue) and guest.stay == Stay { door: :blue }
  }
}

test "a guest who was falling back on the sign's door heeds it once another is dug out" {
  var guest = Guest(0, Gate.west.cell, 900)
  walk_for(edit guest, 50, heap(Door.red.step, 40), doors: [:blue, :red], sign: :blue)
  expect guest.stage == :arriving and grid.column_of(guest.at) > 15
  walk_for(edit guest, 150, bare, doors: [:blue, :red], sign: :blue)
  expect guest.stage == :asleep(:red)
}

test "a guest who has a bed takes no notice of the sign" (sign: Door) {
  var unsigned = Guest(0, Door.blue.step, 60)
  walk_for(edit unsigned, 1, bare)
  var signed = copy unsigned
  expect walk_for(edit signed, 300, bare, sign: sign) == walk_for(edit unsigned, 300, bare)
  expect signed == unsigned and signed.stage == :gone and signed.stay.has_had_water
}
