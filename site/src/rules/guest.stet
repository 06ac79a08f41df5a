// One guest's visit: along the road to a door, to bed, to the well in the morning, and away.
import ./conduct {
  aims, has_no_way, is_entrance, is_fair_entry, is_shut_in, is_stranded, is_way_off, wants,
}
import ./going { Cover }
import ./grid { Cell, Direction }
import ./grounds { Door, Gate, longest_detour }
import ./route { Terrain, easiest_route, is_cut_off, is_easiest }
import ./sand { Sand }

// A guest puts in this much effort in each tick.
pub const pace = 14

// Someone who has no way to go waits this many ticks for one to open.
pub const patience = 60

// While they wait, they look again this often.
const ticks_between_looks = 3

// A guest stands at the well for long enough to be seen drinking.
const ticks_to_drink = 9

const shortest_sleep = 40

pub type Stage = arriving | asleep(Door) | fetching_water | leaving | gone

// What a guest will remember when it comes to the guest book.
pub data Stay {
  door: Door? = none,
  has_turned_back: Bool = false,
  has_had_water: Bool = false,
  // They couldn't get out of their door when they gave up on water.
  was_shut_in: Bool = false,
  // How long their door was buried while they slept.
  ticks_buried: Int = 0,
  // The steps on the way in that were through sand, or off the road.
  rough_steps: Int = 0,
  ticks_waited: Int = 0,
}

pub data Guest {
  key id: Int,
  stage: Stage = :arriving,
  stay: Stay = Stay {},
  wakes_at: Int,
  // They're walking from `from` to `at`, which is the first step of `route`.
  from: Cell,
  at: Cell,
  route: List<Direction> = [],
  step_effort: Int = 1,
  effort_left: Int = 0,
  // How long they've had no way to go.
  ticks_stuck: Int = 0,
}

pub fn Guest.new(id: Int, at: Cell, wakes_at: Int) -> Guest { Guest { id, wakes_at, from: at, at } }

// A traveler can see from far off that the road's end is blocked, and comes round to the nearest
// place on that edge from which there's a way in.
fn way_in(gate: Gate, terrain: Terrain, free_doors: [Door]) -> Cell {
  claim is_fair_entry(result, gate, terrain, free_doors)

  steps = free_doors.map(door => door.step)
  for detour in 0..longest_detour + 1 {
    // No nearer cell has a way in.
    invariant every cell: Cell {
      if is_entrance(cell, gate, terrain, free_doors) { conduct.detour(cell, gate) >= detour }
    }

    for side in [-1, 1] {
      cell = grid.cell_at(grid.column_of(gate.cell), grid.row_of(gate.cell) + detour * side)
        else continue
      if terrain.going[cell] is none { continue }

      // One search does for a whole gap, since a way in from here would be one from the cell
      // before.
      before = cell - side * grid.columns
      if detour > 0 and terrain.going[before] is not none {
        spec way: Direction = if side < 0 { :north } else { :south }
        proof route.no_step_finds_a_way(terrain, before, way, steps)
        continue
      }

      if easiest_route(terrain, cell, steps) is not none { return cell }
    }
  }

  gate.cell
}

// Someone who is still at the road's end looks along the edge each time, since a way may have
// opened.
pub fn Guest.come_round(edit self, terrain: Terrain, free_doors: [Door]) {
  if @stage != :arriving { return }
  gate = Gate.all.first_where(gate => gate.cell == @at) else return
  @at = way_in(gate, terrain, free_doors)
}

pub fn Guest.is_outside(self) -> Bool { @stage is :arriving | :fetching_water | :leaving }

// The door that the guest slept behind, if they're on its step and can take no step at all.
pub fn Guest.shut_in_at(self, terrain: Terrain) -> Door? {
  claim every door: Door { (result == some(door)) == is_shut_in(self, door, terrain) }

  door = try @stay.door
  can_step = Direction.all.any(way => terrain.step(@at, way) is not none)
  if @at == door.step and not can_step { door } else { none }
}

// Any one of these cells would do for what the guest wants next.
pub fn Guest.goals(self, free_doors: [Door]) -> List<Cell> {
  claim result == wants(@stage, free_doors)
  claim if @stage == :arriving {
    every door in free_doors { result.has(door.step) }
  }

  // Wherever the paving runs off the map is a way out, and nowhere else is.
  claim if @stage == :leaving {
    every cell: Cell {
      result.has(cell) == (grounds.paved[cell] and grid.is_edge(cell))
    }
  }

  match @stage {
    :arriving => free_doors.map(door => door.step)
    :fetching_water => [grounds.well_step]
    :leaving => grounds.ways_out
    :asleep(_) | :gone => []
  }
}

// Someone who's arriving tries the doors without the sign first. Someone who's leaving and can't
// reach the paving at either end goes round, along the edge.
fn Guest.find_route(self, terrain: Terrain, free_doors: [Door], sign: Door?) -> List<Direction>? {
  spec goals = aims(self, terrain, free_doors, sign)
  claim match result {
    some(route) => is_easiest(terrain, @at, goals, route) and not is_cut_off(terrain, @at, goals)
    none => is_cut_off(terrain, @at, goals)
  }

  claim if @stage == :leaving {
    match result {
      some(route) => not route.is_empty() or is_way_off(@at)
      none => is_stranded(@at, terrain)
    }
  }

  if @stage == :arriving and sign is some(signed) {
    next_door = easiest_route(terrain, @at, @goals(free_doors.filter(door => door != signed)))
    if next_door is not none { return next_door }
  }

  proof conduct.ways_round_are_the_ways_off()
  direct = easiest_route(terrain, @at, @goals(free_doors))
  if direct is none and @stage == :leaving {
    easiest_route(terrain, @at, grounds.ways_round)
  } else {
    direct
  }
}

// This looks for them now, whether or not they're due to. The sign never takes a way from anyone.
pub fn Guest.would_find_no_way(self, terrain: Terrain, free_doors: [Door]) -> Bool {
  claim result == has_no_way(self, terrain, free_doors)

  var looker = copy self
  looker.come_round(terrain, free_doors)
  @is_outside() and looker.find_route(terrain, free_doors, none) is none
}

// Lets one tick pass, and returns true if it's time for the guest to choose their next step.
pub fn Guest.pass_time(edit self, sand: Sand, tick: Int) -> Bool {
  claim @at == old @at and @stay.has_turned_back == old @stay.has_turned_back
  claim @stage == old @stage or (old @stage is :asleep(_) and @stage == :fetching_water)
  claim if result { @is_outside() }

  if @stage is :asleep(door) {
    if going.cover_of(sand.depths[door.step]) == :buried { @stay.ticks_buried += 1 }
    if tick >= @wakes_at { @stage = :fetching_water }
    return false
  }

  @effort_left -= pace
  @is_outside() and @effort_left <= 0
}

// The sand never keeps still, so a guest thinks again before every step. The rule for what they may
// decide is `conduct.is_fair_turn`, which `Register.let_act` is proved to keep.
pub fn Guest.decide(
  edit self,
  terrain: Terrain,
  sand: Sand,
  free_doors: [Door],
  sign: Door?,
  tick: Int,
) {
  proved require @is_outside()

  @from = @at
  found = @find_route(terrain, free_doors, sign)
  @route = found else []
  if found is none {
    @wait(terrain)
  } else if @route.is_empty() {
    @arrive(free_doors, tick)
  } else {
    @take_step(terrain, sand)
  }
}

fn Guest.take_step(edit self, terrain: Terrain, sand: Sand) {
  step = terrain.step(@at, @route[0]) else panic("a route has only steps that can be taken")
  @at = step.to
  @step_effort = step.effort
  @effort_left += step.effort
  @ticks_stuck = 0

  is_rough = going.cover_of(sand.depths[@at]) != :clear or not grounds.paved[@at]
  if @stage == :arriving and is_rough { @stay.rough_steps += 1 }
}

fn Guest.arrive(edit self, free_doors: [Door], tick: Int) {
  @ticks_stuck = 0
  @effort_left = 0
  match @stage {
    :arriving => {
      door = free_doors.first_where(door => door.step == @at) else panic("they're on a step")
      @stage = :asleep(door)
      @stay.door = door
      @wakes_at = max(@wakes_at, tick + shortest_sleep)
    }
    :fetching_water => {
      @stage = :leaving
      @stay.has_had_water = true
      @effort_left = ticks_to_drink * pace
    }
    else => @stage = :gone
  }
}

fn Guest.wait(edit self, terrain: Terrain) {
  if @ticks_stuck < patience {
    @effort_left = ticks_between_looks * pace
    @ticks_stuck += ticks_between_looks
    @stay.ticks_waited += ticks_between_looks
    return
  }

  if @stage == :arriving { @stay.has_turned_back = true }
  if @stage == :fetching_water and @shut_in_at(terrain) is not none { @stay.was_shut_in = true }

  // Someone who can't even get out is taken off by a passing camel.
  @stage = if @stage == :leaving { :gone } else { :leaving }
  @ticks_stuck = 0
  @effort_left = 0
}
