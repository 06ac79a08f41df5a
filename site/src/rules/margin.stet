// How the player's guests did, against the same guests at the inn left alone.
import ./guest { Stay }
import ./guest_book { Entry, stars_for }
import ./register { Departure }

// The guests sign in another order there, so they're matched by who they are.
pub fn stay_of(guest_id: Int, alone: [Departure]) -> Stay {
  claim any departure in alone { departure.id == guest_id and departure.stay == result }

  alone.first_where(departure => departure.id == guest_id)?.stay
    else panic("every guest signs the book of a finished season")
}

pub fn of_entry(entry: Entry, alone: [Departure]) -> Int {
  entry.stars - stars_for(stay_of(entry.id, alone))
}

pub fn of_book(entries: [Entry], alone: [Departure]) -> Int {
  claim result == entries.sum(entry => entry.stars - stars_for(stay_of(entry.id, alone)))

  entries.sum(entry => of_entry(entry, alone))
}

pub fn label(margin: Int) -> Text {
  if margin > 0 { "+{margin}" } else if margin < 0 { "−{-margin}" } else { "level" }
}
