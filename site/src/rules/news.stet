// The one thing that the player most needs to hear just now.
import ./calendar { day_count, hour_of }
import ./guest { Guest }
import ./guest_book { name_of }
import ./season { Season }

pub data News { text: Text, is_urgent: Bool }

pub fn news_of(season: Season) -> News? {
  stuck = season.register.guests.filter(guest => guest.ticks_stuck > 0)
  if stuck.max_by(guest => (guest.stage == :arriving, guest.ticks_stuck)) is some(guest) {
    return News { text: "{name_of(guest.id, season.number)}: “{plea(guest)}”", is_urgent: true }
  }

  hour = hour_of(season.tick)
  if 6.0 <= hour < 22.0 or season.day() == day_count - 1 { return none }
  News { text: "At dawn: {season.tomorrow().label()}", is_urgent: false }
}

fn plea(guest: Guest) -> Str {
  match guest.stage {
    :arriving => "I can't get to a free bed!"
    :fetching_water => "I can't get to the well!"
    else => "I can't get back to the road's end!"
  }
}
