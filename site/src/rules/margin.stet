// How the player's guests did, against the same guests at the inn left alone.
import ./guest { Stay }
import ./guest_book { Entry, stars_for, stars_to_be_had }
import ./register { Departure }

// The guests sign in another order there, so they're matched by who they are.
pub fn stay_of(guest_id: Int, alone: [Departure]) -> Stay {
  claim any departure in alone { departure.id == guest_id and departure.stay == result }

  alone.first_where(departure => departure.id == guest_id)?.stay
    else panic("every guest signs the book of a finished season")
}

pub fn of_entry(entry: Entry, alone: [Departure]) -> Int {
  entry.stars - stars_for(stay_of(entry.id, alone))
}

pub fn of_book(entries: [Entry], alone: [Departure]) -> Int {
  claim result == entries.sum(entry => entry.stars - stars_for(stay_of(entry.id, alone)))

  entries.sum(entry => of_entry(entry, alone))
}

pub fn label(margin: Int) -> Text {
  if margin > 0 { "+{margin}" } else if margin < 0 { "−{-margin}" } else { "level" }
}

// These go from the worst to the best.
pub table Title | words: Str {
  chimney       | "A dune with a chimney"
  shovel        | "Bring your own shovel"
  rustic        | "Rustic, with texture"
  detour        | "Worth the detour"
  jewel         | "The jewel of the desert road"
}

// The title goes by the margin, as a share of the stars that the inn left alone fell short by.
pub fn title_for(stars: Int, left_alone: Int) -> Title {
  require 0 <= left_alone <= stars_to_be_had
  spec won = stars - left_alone
  spec to_win = 165 - left_alone
  claim (result == :chimney) == (won < 0)
  claim (result == :shovel) == (0 <= 4 * won < to_win)
  claim (result == :rustic) == (to_win <= 4 * won < 2 * to_win)
  claim (result == :detour) == (2 * to_win <= 4 * won < 3 * to_win)
  claim (result == :jewel) == (3 * to_win <= 4 * won)

  // Good weather alone earns nothing, and no weather puts the jewel out of reach.
  claim if stars == left_alone and stars < 165 { result == :shovel }
  claim if stars == 165 { result == :jewel }

  (margin, shortfall) = (stars - left_alone, stars_to_be_had - left_alone)
  if margin < 0 { return :chimney }
  if 4 * margin >= 3 * shortfall { return :jewel }
  if 2 * margin >= shortfall { return :detour }
  if 4 * margin >= shortfall { :rustic } else { :shovel }
}

pub proof fn more_stars_never_earn_a_worse_title(fewer: Int, more: Int, left_alone: Int) {
  require 0 <= fewer <= more <= 165 and 0 <= left_alone <= 165
  claim Int(title_for(fewer, left_alone)) <= Int(title_for(more, left_alone))
}
