// The one thing that the player most needs to hear just now.
import ./calendar { day_count, is_night }
import ./going { cover_of }
import ./guest { Guest }
import ./guest_book { name_of }
import ./season { Season }

pub data News { text: Text, is_urgent: Bool }

pub fn news_of(season: Season) -> News? {
  stuck = season.register.guests.filter(guest => guest.ticks_stuck > 0)
  if stuck.max_by(guest => (guest.stage == :arriving, guest.ticks_stuck)) is some(guest) {
    return News { text: "{name_of(guest.id, season.number)}: “{plea(guest)}”", is_urgent: true }
  }

  for door in season.register.beds_taken() {
    if cover_of(season.sand.depths[door.step]) == :buried {
      return News {
        text: "Sand is getting under the {door.label.lower_ascii()}, into the beds!",
        is_urgent: true,
      }
    }
  }

  if not is_night(season.tick) or season.day() == day_count - 1 { return none }
  News { text: "At dawn: {season.tomorrow().label()}", is_urgent: false }
}

fn plea(guest: Guest) -> Str {
  match guest.stage {
    :arriving => "I can't get to a free bed!"
    :fetching_water => "I can't get to the well!"
    else => "I can't get back to the road's end!"
  }
}
