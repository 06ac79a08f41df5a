// The scores that are saved in this browser, by any of its tabs.
import storage
import ./game
import ./inn_left_alone { InnLeftAlone }
import ./left_alone
import ./rules/finishes { Finish }

// There are two stores. `finishes` has each score with its season. `best-stars` has only the best
// score, which may be in no finish, since a browser can hold one that was saved with no season.
live saved = storage.records<Finish>("finishes")
live saved_best = storage.slot("best-stars", 0)

pub live is_loading = @saved.is_loading
live bests = finishes.bests(@saved.all.values())
pub live best_here = @bests.get(game.season_number)?.stars
pub live listed = if @is_loading { none } else { some(finishes.ranked(@bests.values())) }

live best_finish = @bests.values().map(it => it.stars).max() else 0

// This is the ending's "Most stars yet". It counts this season, even if that couldn't be saved.
pub live best_score = max(max(@saved_best.value, @best_finish), game.stars)

pub fn keep_this_season() {
  won = game.stars
  @saved_best.change(it => it = max(it, won))
  save(Finish { season: game.season_number, stars: won, left_alone: left_alone.stars })
}

fn save(finish: Finish) { @saved.set(finish.key(), finish) }

// A season can end, and its tab be closed, before the inn left alone is ready.
live unmeasured = @bests.values().filter(it => it.left_alone is none).map(it => it.season).min()

task fill_in {
  restart on @unmeasured

  if @unmeasured is some(number) { measure_against(await left_alone.work_out(number)) }
}

// A saved figure is only a copy, so the one that's just been worked out overrules it.
task correct {
  restart on left_alone.stars, @is_loading

  if left_alone.inn is some(inn) { measure_against(inn) }
}

fn measure_against(inn: InnLeftAlone) {
  best = @bests.get(inn.number) else return
  if best.left_alone != inn.stars() { save(Finish { ..best, left_alone: inn.stars() }) }
}
