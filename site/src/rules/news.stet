// The one thing that the player most needs to hear just now.
import ./calendar { day_count, is_night }
import ./conduct { doors_with_room, has_no_way, is_shut_in }
import ./going { cover_of, terrain_of }
import ./grounds { Door }
import ./guest { Guest }
import ./guest_book { name_of }
import ./season { Season }

pub data News { text: Text, is_urgent: Bool }

// What a guest who has no way to go is asking for.
pub type Plea = free_bed | well | roads_end | out_of(Door)

// A guest pleads while they're waiting and have no way, on the sand and fences as they stand.
pub spec fn should_plead(guest: Guest, season: Season) -> Bool {
  terrain = terrain_of(season.sand, season.fences.posts())
  guest.ticks_stuck > 0 and has_no_way(guest, terrain, doors_with_room(season.register.guests))
}

pub fn plea_of(guest: Guest, season: Season) -> Plea {
  // A plea names a door exactly when its guest is shut in there.
  claim every door: Door {
    (result == :out_of(door))
      == is_shut_in(guest, door, terrain_of(season.sand, season.fences.posts()))
  }

  terrain = terrain_of(season.sand, season.fences.posts())
  if guest.shut_in_at(terrain) is some(door) { return :out_of(door) }
  match guest.stage {
    :arriving => :free_bed
    :fetching_water => :well
    else => :roads_end
  }
}

fn Plea.words(self) -> Text {
  match self {
    :free_bed => "I can't get to a free bed!"
    :well => "I can't get to the well!"
    :roads_end => "I can't get back to the road's end!"
    :out_of(door) => "I can't get out of the {door.label.lower_ascii()}!"
  }
}

// A waiting guest only looks every few ticks, and never in a pause, so this looks for them.
pub fn pleading_guests(season: Season) -> List<Guest> {
  claim result == season.register.guests.filter(guest => should_plead(guest, season))

  terrain = terrain_of(season.sand, season.fences.posts())
  free_doors = season.register.free_doors()
  season.register.guests.filter(
    guest => guest.ticks_stuck > 0 and guest.would_find_no_way(terrain, free_doors)
  )
}

// Of the guests who are pleading, the one whose plea is the news.
pub fn guest_in_the_news(season: Season) -> Guest? {
  claim match result {
    some(guest) => season.register.guests.has(guest) and should_plead(guest, season)
    none => every guest in season.register.guests { not should_plead(guest, season) }
  }

  pleading_guests(season).max_by(guest => (guest.stage == :arriving, guest.ticks_stuck))
}

pub fn news_of(season: Season) -> News? {
  if guest_in_the_news(season) is some(guest) {
    words = plea_of(guest, season).words()
    return News { text: "{name_of(guest.id, season.number)}: “{words}”", is_urgent: true }
  }

  for door in season.register.beds_taken() {
    if cover_of(season.sand.depths[door.step]) == :buried {
      return News {
        text: "Sand is getting under the {door.label.lower_ascii()}, into the beds!",
        is_urgent: true,
      }
    }
  }

  if not is_night(season.tick) or season.day() == day_count - 1 { return none }
  News { text: "At dawn: {season.tomorrow().label()}", is_urgent: false }
}
