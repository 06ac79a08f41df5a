// What guests may do in one tick. There's no code here, only the rules that `Season.advance` is
// proved to keep. Their limits are written out, so that a slip in the code can't change them too.
import ./grid { Cell, Direction, column_of, row_of }
import ./grounds { Door, Gate }
import ./guest { Guest, Stage, Stay }
import ./register { Departure, Register }
import ./route { Route, Terrain, is_cut_off, is_easiest, walk }

// Someone may come, then each guest has a turn, and then someone who has gone may sign the book.
pub spec fn is_fair_tick(was: Register, now: Register, terrain: Terrain, sign: Door?) -> Bool {
  any present: List<Guest> {
    any moved: List<Guest> {
      is_fair_welcome(was.guests, present)
        and is_fair_round(present, moved, terrain, sign)
        and is_fair_farewell(moved, was.departures, now)
    }
  }
}

pub spec fn is_fair_welcome(was: [Guest], now: [Guest]) -> Bool {
  newcomer = now.last() else return was.is_empty()
  now == was
    or (now == was + [newcomer]
      and newcomer.stage == :arriving
      and newcomer.stay == Stay {}
      and newcomer.ticks_stuck == 0
      and any gate: Gate { newcomer.at == gate.cell })
}

// A guest enters at the nearest cell that has a way in, up to 12 along the edge from the road's
// end. If none has, they wait at the road's end.
pub spec fn is_fair_entry(start: Cell, gate: Gate, terrain: Terrain, free_doors: [Door]) -> Bool {
  if is_entrance(start, gate, terrain, free_doors) {
    every cell: Cell {
      if is_entrance(cell, gate, terrain, free_doors) { detour(start, gate) <= detour(cell, gate) }
    }
  } else {
    start == gate.cell and every cell: Cell { not is_entrance(cell, gate, terrain, free_doors) }
  }
}

pub spec fn is_entrance(cell: Cell, gate: Gate, terrain: Terrain, free_doors: [Door]) -> Bool {
  column_of(cell) == column_of(gate.cell)
    and detour(cell, gate) <= 12
    and terrain.going[cell] is not none
    and not is_cut_off(terrain, cell, wants(:arriving, free_doors))
}

pub spec fn detour(cell: Cell, gate: Gate) -> Int { (row_of(cell) - row_of(gate.cell)).abs() }

// Guests take their turns in order, so each finds the beds as the earlier ones have left them.
pub spec fn is_fair_round(was: [Guest], now: [Guest], terrain: Terrain, sign: Door?) -> Bool {
  now.size == was.size and every index in 0..was.size {
    is_fair_turn(
      was[index],
      now[index],
      terrain,
      doors_with_room(now[..index] + was[index..]),
      sign,
    )
  }
}

// Only someone who has gone is taken off the register, and the book gets their stay as it was.
pub spec fn is_fair_farewell(guests: [Guest], book: [Departure], now: Register) -> Bool {
  (now.guests == guests and now.departures == book) or any index, leaver in guests {
    leaver.stage == :gone
      and now.guests == guests[..index] + guests[index + 1..]
      and now.departures.last() is some(entry)
      and now.departures == book + [entry]
      and entry.id == leaver.id
      and entry.stay == leaver.stay
  }
}

pub spec fn doors_with_room(guests: [Guest]) -> [Door] {
  Door.all.filter(door => guests.count(guest => guest.stage == :asleep(door)) < 2)
}

// Any one of these cells would do for a guest at that stage.
pub spec fn wants(stage: Stage, free_doors: [Door]) -> [Cell] {
  match stage {
    :arriving => free_doors.map(door => door.step)
    :fetching_water => [grounds.well_step]
    :leaving => grounds.ways_out
    :asleep(_) | :gone => []
  }
}

// The steps of the doors that have a free bed and no sign.
pub spec fn next_doors(free_doors: [Door], signed: Door) -> [Cell] {
  wants(:arriving, free_doors.filter(door => door != signed))
}

// Where a guest is making for. One who's arriving heeds the sign if they can reach a bed elsewhere,
// and one who's leaving only goes round if they can't reach the paving.
pub spec fn aims(guest: Guest, terrain: Terrain, free_doors: [Door], sign: Door?) -> [Cell] {
  wanted = wants(guest.stage, free_doors)
  if guest.stage == :arriving
      and sign is some(signed)
      and not is_cut_off(terrain, guest.at, next_doors(free_doors, signed)) {
    next_doors(free_doors, signed)
  } else if guest.stage == :leaving and is_cut_off(terrain, guest.at, wanted) {
    grounds.ways_round
  } else {
    wanted
  }
}

// It's on the west or east edge, and up to 12 from that edge's road's end.
pub spec fn is_way_off(cell: Cell) -> Bool {
  any gate: Gate {
    column_of(cell) == column_of(gate.cell) and detour(cell, gate) <= 12
  }
}

pub proof fn ways_round_are_the_ways_off() {
  claim every cell: Cell { grounds.ways_round.has(cell) == is_way_off(cell) }
  claim every cell in grounds.ways_out { is_way_off(cell) }
}

// No walk from here ends at a way off the map.
pub spec fn is_stranded(at: Cell, terrain: Terrain) -> Bool {
  every route: Route {
    if walk(terrain, at, route.steps) is some(found) { not is_way_off(found.end) }
  }
}

pub spec fn is_fair_turn(
  was: Guest,
  now: Guest,
  terrain: Terrain,
  free_doors: [Door],
  sign: Door?,
) -> Bool {
  opaque

  // Someone who is at the road's end and ready for a step first comes round to their way in.
  is_entering = was.stage == :arriving
    and was.effort_left <= guest.pace
    and any gate: Gate { was.at == gate.cell }
  ready = Guest { ..was, at: if is_entering { now.from } else { was.at } }
  goals = aims(ready, terrain, free_doors, sign)

  now.id == was.id
    and (every gate: Gate {
      if is_entering and was.at == gate.cell { is_fair_entry(ready.at, gate, terrain, free_doors) }
    })
    and walks_well(ready, now, terrain, goals)
    and waits_well(ready, now, terrain, goals)
    and moves_on_well(ready, now, terrain, free_doors, sign)
    and heeds_the_sign(ready, now, terrain, free_doors, sign)
    and leaves_well(was, now, terrain)
    and (not now.stay.has_turned_back
      or was.stay.has_turned_back
      or is_shut_out(was.at, terrain, free_doors))
    // Wherever the sign hangs, nobody is kept waiting outside a bed that they could reach.
    and (was.stage != :arriving
      or now.stay.ticks_waited == was.stay.ticks_waited
      or is_shut_out(was.at, terrain, free_doors))
}

// There's no route to a free bed from here. At the road's end, there's none from along the edge
// either.
pub spec fn is_shut_out(at: Cell, terrain: Terrain, free_doors: [Door]) -> Bool {
  is_cut_off(terrain, at, wants(:arriving, free_doors)) and every gate: Gate {
    every cell: Cell {
      not (at == gate.cell and is_entrance(cell, gate, terrain, free_doors))
    }
  }
}

// Nothing that would do for this guest can be reached from where they stand.
pub spec fn has_no_way(guest: Guest, terrain: Terrain, free_doors: [Door]) -> Bool {
  match guest.stage {
    :arriving => is_shut_out(guest.at, terrain, free_doors)
    :fetching_water => is_cut_off(terrain, guest.at, [grounds.well_step])
    :leaving => is_stranded(guest.at, terrain)
    :asleep(_) | :gone => false
  }
}

// They're on the step of the door that they slept behind, and can take no step at all.
pub spec fn is_shut_in(guest: Guest, door: Door, terrain: Terrain) -> Bool {
  guest.stay.door == some(door)
    and guest.at == door.step
    and every way: Direction { terrain.step(guest.at, way) is none }
}

// Each step is the first of an easiest passable route. Someone who has finished their last step and
// has a way to go takes it, unless they're already there.
spec fn walks_well(was: Guest, now: Guest, terrain: Terrain, goals: [Cell]) -> Bool {
  if now.at != was.at {
    is_easiest(terrain, was.at, goals, now.route)
      and now.route.size > 0
      and terrain.step(was.at, now.route[0])?.to == now.at
      and now.stage == was.stage
  } else {
    was.effort_left > guest.pace or is_cut_off(terrain, was.at, goals) or now.stage != was.stage
  }
}

// Patience only runs down while there's no way to go, and it's restored by a step.
spec fn waits_well(was: Guest, now: Guest, terrain: Terrain, goals: [Cell]) -> Bool {
  (now.ticks_stuck <= was.ticks_stuck or now.ticks_stuck == 0 or is_cut_off(terrain, was.at, goals))
    and (now.at == was.at or now.ticks_stuck == 0)
}

// Nobody goes to bed under the sign while they have a route to a free bed behind another door.
spec fn heeds_the_sign(
  was: Guest,
  now: Guest,
  terrain: Terrain,
  free_doors: [Door],
  sign: Door?,
) -> Bool {
  if was.stage == :arriving and now.stage is :asleep(door) and sign == some(door) {
    is_cut_off(terrain, was.at, next_doors(free_doors, door))
  } else {
    true
  }
}

// Nobody who's leaving waits, or is taken off the map, while they have a way to walk off it.
pub spec fn leaves_well(was: Guest, now: Guest, terrain: Terrain) -> Bool {
  waits =
    now.ticks_stuck > max(was.ticks_stuck, 0) or now.stay.ticks_waited != was.stay.ticks_waited
  is_taken_off = now.stage == :gone and not is_way_off(now.at)
  if was.stage == :leaving and (waits or is_taken_off) {
    is_stranded(was.at, terrain)
  } else {
    true
  }
}

// A guest goes on to the next thing only by getting what they wanted, or by having no route to it
// once their patience has run out. Their stay records which it was.
spec fn moves_on_well(
  was: Guest,
  now: Guest,
  terrain: Terrain,
  free_doors: [Door],
  sign: Door?,
) -> Bool {
  goals = aims(was, terrain, free_doors, sign)
  is_there = goals.has(was.at)
  gives_up = is_cut_off(terrain, was.at, goals) and was.ticks_stuck >= 60
  turns_back = was.stage == :arriving and now.stage == :leaving
  drinks = was.stage == :fetching_water and now.stage == :leaving and is_there
  stays_in = was.stage == :fetching_water
    and now.stage == :leaving
    and any door: Door { is_shut_in(was, door, terrain) }
  bed: Door? = if was.stage == :arriving and now.stage is :asleep(door) {
    door
  } else {
    was.stay.door
  }

  is_allowed = match (was.stage, now.stage) {
    (:arriving, :asleep(door)) => free_doors.has(door) and was.at == door.step
    (:arriving, :leaving) => gives_up
    (:asleep(_), :fetching_water) => true
    (:fetching_water, :leaving) | (:leaving, :gone) => is_there or gives_up
    else => now.stage == was.stage
  }

  is_allowed
    and now.stay.has_turned_back == (was.stay.has_turned_back or turns_back)
    and now.stay.has_had_water == (was.stay.has_had_water or drinks)
    and now.stay.was_shut_in == (was.stay.was_shut_in or stays_in)
    and now.stay.door == bed
}
