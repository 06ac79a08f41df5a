// The address names the season, so that a friend can be sent the same weather.
import router
import ./rules/finishes { highest_season }

pub fn asked_for_season() -> Int? {
  number = try router.query("season")?.to_int()
  if 1 <= number <= highest_season { number } else { none }
}

pub fn show_season(number: Int) { router.replace("?season={number}") }
