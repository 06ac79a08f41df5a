// A season as it goes when the inn is left alone. It's made from the season's number alone, so
// nothing that the player does can reach it.
import ./film { Frame }
import ./rules/guest_book
import ./rules/register { Departure }
import ./rules/season { Season }

pub type InnLeftAlone {
  pub readonly number: Int,
  pub readonly departures: List<Departure>,
  pub readonly frames: List<Frame>,
}

pub fn InnLeftAlone.new(number: Int) -> InnLeftAlone {
  claim result.number == number and result.departures.size == 33
  claim every id in 0..33 { result.departures.count(it => it.id == id) == 1 }
  claim before Season.new(played) { played == number }
  claim Season.move_fence never called and Season.sweep never called
  claim Season.hang_sign never called

  var season = Season(number), frames = List<Frame>()
  film.record(edit frames, season)
  while not season.is_over() {
    season.advance()
    film.record(edit frames, season)
  }

  InnLeftAlone { number, departures: season.register.departures, frames }
}

pub fn InnLeftAlone.stars(self) -> Int { guest_book.total_stars(@departures) }
