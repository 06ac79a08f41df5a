// The best of each season that has been finished in this browser, in any of its tabs.
import storage
import ./game
import ./left_alone
import ./rules/finishes { Finish }

live saved = storage.records<Finish>("finishes")

pub live is_loading = @saved.is_loading
live bests = finishes.bests(@saved.all.values())
pub live best_here = @bests.get(game.season_number)?.stars
pub live listed = if @is_loading { none } else { some(finishes.ranked(@bests.values())) }

pub fn keep_this_season() {
  save(Finish { season: game.season_number, stars: game.stars, left_alone: left_alone.stars })
}

fn save(finish: Finish) { @saved.set(finish.key(), finish) }
