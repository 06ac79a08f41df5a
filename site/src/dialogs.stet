// The dialogs that can come up while a season is under way.
import router
import widgets/dialog
import ./game
import ./game_clock

pub var shows_help = false

pub live is_open = @shows_help or start_over.running

pub fn set_help(is_shown: Bool) { @shows_help = is_shown }

pub action start_over() {
  skip if running

  detail = "You'll go back to the first dawn, with the same winds to come."
  is_sure = await dialog.confirm("Start over?", detail: detail, accept: "Start over")
  if is_sure { game_clock.start_season(game.season_number) }
}

// A season isn't saved until it's over, so leaving the page would lose it.
task ask_before_leaving {
  run while game.is_under_way

  await router.ask_before_leaving("Leave the inn? This season will be lost.")
}
