// What's saved of the seasons that have been finished.
import fields
import json { Json }
import ./guest_book { stars_to_be_had }

pub const highest_season = 9999

pub type SeasonNumber = Int where 1 <= it <= highest_season
pub type Stars = Int where 0 <= it <= stars_to_be_had

// `left_alone` takes seconds to work out, so it's saved too, once it's known.
pub data Finish { season: SeasonNumber, stars: Stars, left_alone: Stars? = none }
pub Finish is Json
pub Finish is fields.Fields

// Each score of each season is saved under its own key. So a tab that hasn't heard of another's
// result can't write over it, even if they finish the same season at the same moment.
pub fn Finish.key(self) -> Text { "{@season}-{@stars}" }

pub proof fn no_save_replaces_another_score(earlier: Finish, later: Finish) {
  claim (earlier.key() == later.key())
    == (earlier.season == later.season and earlier.stars == later.stars)
}

// Each season's best finish, by its number.
pub fn bests(finishes: [Finish]) -> Map<Int, Finish> {
  claim every season, best in result { best.season == season and finishes.has(best) }
  claim every finish in finishes {
    result.get(finish.season) is some(best) and best.stars >= finish.stars
  }

  var found = Map<Int, Finish>()
  for finish in finishes {
    is_beaten = found.get(finish.season) is some(best) and best.stars >= finish.stars
    if not is_beaten { found[finish.season] = finish }
  }

  found
}

// A finish whose margin isn't known yet can't be placed, so it waits at the end.
pub fn ranked(finishes: [Finish]) -> List<Finish> {
  claim is_permutation(result, finishes)
  claim every i in 1..result.size { may_precede(result[i - 1], result[i]) }

  finishes.sorted_by(
    it => (it.left_alone is none, (it.left_alone else it.stars) - it.stars, it.season)
  )
}

spec fn may_precede(a: Finish, b: Finish) -> Bool {
  match (a.left_alone, b.left_alone) {
    (some(x), some(y)) =>
      a.stars - x > b.stars - y or (a.stars - x == b.stars - y and a.season <= b.season)
    (some(_), none) => true
    (none, some(_)) => false
    (none, none) => a.season <= b.season
  }
}
