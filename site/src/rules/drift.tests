import ./fences { Fence }
import ./grid { Point, center_of, point }
import ./grounds
import ./helpers { at, heap }

fn blown(take sand: Sand, air: Airflow, rounds: Int) -> Sand {
  var rng = random.new(1)
  blow(edit sand, air, rounds * cell_count, edit rng)
  sand
}

fn center_of_mass(sand: Sand) -> Point {
  var sum = point(0.0, 0.0)
  for cell, depth in sand.depths { sum += center_of(cell) * F64(depth) }
  sum / F64(sand.total())
}

fn slabs_in(sand: Sand, left: Int, top: Int, right: Int, bottom: Int) -> Int {
  var total = 0
  for row in top..=bottom { total += sand.depths[at(left, row)..=at(right, row)].sum() }
  total
}

test "a pile travels downwind, and keeps together as a dune" {
  for toward in Direction.all {
    start = heap(at(10, 29), 300)
    dune = blown(start, Airflow(toward, []), 50)
    moved = center_of_mass(dune) - center_of_mass(start)
    expect moved.dot(toward.unit()) > 2.0 and moved.cross(toward.unit()).abs() < 1.0
    expect dune.depths.count(depth => depth >= 4) >= 15
  }
}

test "a fence holds a pile in its lee, and the pile moves on once the fence has gone" {
  fence = Fence { middle: at(8, 6), along: :south }
  held = blown(heap(at(10, 6), 60), Airflow(:east, [fence]), 300)
  expect slabs_in(held, 7, 3, 15, 9) >= 45

  freed = blown(held, Airflow(:east, []), 300)
  expect slabs_in(freed, 7, 3, 15, 9) == 0
}

// Lets sand drift in from the west for a while, over bare ground.
fn after_drifting(fences: [Fence]) -> Sand {
  var sand = Sand(grounds.walls), rng = random.new(2)
  air = Airflow(:east, fences)
  for _ in 0..500 {
    for _ in 0..3 { sand.blow_in(at(0, rng.below(40))) }
    blow(edit sand, air, cell_count, edit rng)
  }

  sand
}

test "a fence gathers passing sand behind it" {
  open = after_drifting([])
  fenced = after_drifting([Fence { middle: at(8, 30), along: :south }])
  expect slabs_in(fenced, 9, 26, 15, 34) > 3 * slabs_in(open, 9, 26, 15, 34)
}

test "the wind round a fence's end clears a pile that the open wind would barely move" {
  pile = heap(at(12, 30), 80)
  open = blown(pile, Airflow(:east, []), 15)
  scoured = blown(pile, Airflow(:east, [Fence { middle: at(8, 24), along: :south }]), 15)
  expect slabs_in(open, 9, 29, 15, 31) > 30
  expect slabs_in(scoured, 9, 29, 15, 31) * 3 < slabs_in(open, 9, 29, 15, 31)
}

test "no sand leaves until it has reached the edge, and then all of it does" {
  air = Airflow(:east, [])
  expect blown(heap(at(5, 6), 100), air, 3).blown_out == 0

  gone = blown(heap(at(54, 6), 100), air, 300)
  expect (gone.total(), gone.blown_out) == (0, 100)
}

test "sand banks up against the inn, and then goes round it" {
  air = Airflow(:south, [])
  banked = blown(heap(at(30, 7), 200), air, 60)
  expect slabs_in(banked, 27, 10, 33, 12) > 60 and slabs_in(banked, 29, 20, 31, 22) == 0
  expect slabs_in(blown(banked, air, 400), 27, 10, 33, 12) == 0
}
