// Everyone who comes in a season: who is expected, who is here, and who has left.
import random { Rng }
import ./calendar { tick_at }
import ./conduct {
  doors_with_room, is_fair_farewell, is_fair_round, is_fair_tick, is_fair_turn, is_fair_welcome,
}
import ./fences { Fences }
import ./going { terrain_of }
import ./grounds { Door, Gate, beds_per_door }
import ./guest { Guest, Stay }
import ./sand { Sand }

const guests_each_day = [3, 4, 4, 5, 5, 6, 6]
pub const guest_count = guests_each_day.sum()

const bed_count = 3 * beds_per_door

data Booking { id: Int, gate: Gate, due: Int, wakes_at: Int }

pub data Departure { id: Int, tick: Int, stay: Stay }

pub type Register {
  expected: List<Booking>,
  pub readonly guests: List<Guest> = [],
  pub readonly departures: List<Departure> = [],
}
  // No bed is shared, and there's a bed for everyone who is on their way in.
  claim every door: Door { sleepers(@guests, door) <= 2 }
  claim @guests.count(guest => needs_bed(guest)) <= bed_count
  // Nobody is lost, and nobody is counted twice.
  claim @expected.size + @guests.size + @departures.size == 33
  claim every id in 0..33 {
    @expected.count(it => it.id == id)
        + @guests.count(it => it.id == id)
        + @departures.count(it => it.id == id)
      == 1
  }

fn sleepers(guests: [Guest], door: Door) -> Int {
  guests.count(guest => guest.stage == :asleep(door))
}

fn needs_bed(guest: Guest) -> Bool { guest.stage is :arriving | :asleep(_) }

// Each day's guests come between nine and four, and get up one after another at the next dawn.
pub fn Register.new(edit rng: Rng) -> Register {
  var expected = List<Booking>()
  for day, count in guests_each_day {
    invariant expected.size == guests_each_day[..day].sum()
    invariant every id in 0..33 {
      expected.count(it => it.id == id) == if id < expected.size { 1 } else { 0 }
    }

    gap = 7 * calendar.ticks_per_hour / count
    for place in 0..count {
      invariant every id in 0..33 {
        expected.count(it => it.id == id) == if id < expected.size { 1 } else { 0 }
      }

      expected.push(Booking {
        id: expected.size,
        gate: if rng.chance(0.5) { :west } else { :east },
        due: tick_at(day, 9) + place * gap + rng.below(gap / 2),
        wakes_at: tick_at(day + 1, 6) + place * 8,
      })
    }
  }

  prove expected.size == 33
  prove every id in 0..33 { expected.count(it => it.id == id) == 1 }
  Register { expected }
}

pub fn Register.sleepers(self, door: Door) -> Int { sleepers(@guests, door) }

// A door for each guest who is in bed behind it.
pub fn Register.beds_taken(self) -> List<Door> {
  @guests.filter_map(guest => if guest.stage is :asleep(door) { some(door) } else { none })
}

pub fn Register.has_seen_everyone_off(self) -> Bool { @expected.is_empty() and @guests.is_empty() }

pub fn Register.advance(edit self, sand: Sand, fences: Fences, sign: Door?, tick: Int) {
  claim is_fair_tick(old self, self, terrain_of(sand, fences.posts()), sign)

  @admit(tick)
  @let_all_act(sand, fences, sign, tick)
  @see_off(tick)
}

// If the last night's guests still have every bed, the next one is held up on the road. That way
// only sand and fences can turn someone back.
fn Register.admit(edit self, tick: Int) {
  claim is_fair_welcome(old @guests, @guests)
  claim @departures == old @departures

  next = @expected.first() else return
  if next.due > tick or @guests.count(guest => needs_bed(guest)) >= bed_count { return }
  @guests.push(Guest(next.id, next.gate.cell, next.wakes_at))
  _ = @expected.remove(0)
}

fn Register.let_all_act(edit self, sand: Sand, fences: Fences, sign: Door?, tick: Int) {
  spec terrain = terrain_of(sand, fences.posts())
  claim is_fair_round(old @guests, @guests, terrain, sign)
  claim identical(self, Register { ..old self, guests: @guests })

  for index in 0..@guests.size {
    invariant @guests.size == old @guests.size and @guests[index..] == (old @guests)[index..]
    invariant every done in 0..index {
      is_fair_turn(
        (old @guests)[done],
        @guests[done],
        terrain,
        doors_with_room(@guests[..done] + (old @guests)[done..]),
        sign,
      )
    }

    @let_act(index, sand, fences, sign, tick)
  }
}

fn Register.let_act(edit self, index: Int, sand: Sand, fences: Fences, sign: Door?, tick: Int) {
  require 0 <= index < @guests.size
  spec before = (old @guests)[index]

  claim is_fair_turn(
    before,
    @guests[index],
    terrain_of(sand, fences.posts()),
    doors_with_room(old @guests),
    sign,
  )
  claim identical(self, Register {
    ..old self,
    guests: (old @guests).with_item_at(index, @guests[index]),
  })

  // Wherever the sign hangs, nobody is turned out of bed before their time.
  claim if before.stage is :asleep(_) and tick < before.wakes_at {
    @guests[index].stage == before.stage and @guests[index].wakes_at == before.wakes_at
  }

  var guest = copy @guests[index]
  if guest.pass_time(sand, tick) {
    (terrain, free_doors) = (terrain_of(sand, fences.posts()), @free_doors())
    guest.come_round(terrain, free_doors)
    guest.decide(terrain, sand, free_doors, sign, tick)
  }

  @guests[index] = guest
}

pub fn Register.free_doors(self) -> List<Door> {
  claim result == doors_with_room(@guests)

  // Nobody arrives to find the inn full.
  claim if @guests.any(guest => guest.stage == :arriving) { not result.is_empty() }

  proof beds_add_up(@guests)
  Door.all.filter(door => @sleepers(door) < beds_per_door)
}

fn Register.see_off(edit self, tick: Int) {
  claim is_fair_farewell(old @guests, old @departures, self)

  index = @guests.find_where(guest => guest.stage == :gone) else return
  guest = @guests.remove(index)
  @departures.push(Departure { id: guest.id, tick, stay: guest.stay })
}

proof fn beds_add_up(guests: [Guest]) {
  claim guests.count(guest => needs_bed(guest))
    == guests.count(guest => guest.stage == :arriving)
      + sleepers(guests, :blue)
      + sleepers(guests, :red)
      + sleepers(guests, :green)
}
