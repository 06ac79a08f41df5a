// A game about keeping a desert inn clear of sand. The rules are in rules/, the canvas is painted
// by draw/, and the rest of the page is in views/.
import widgets/dialog { ConfirmDialog }
import widgets/toasts { ToastList }
import widgets/tooltips { Tooltips }
import ./address
import ./dialogs
import ./game
import ./game_clock
import ./keys
import ./left_alone { AfterAMoment, SpareTime }
import ./views/board { Board }
import ./views/book { Book }
import ./views/chores { Chores }
import ./views/ending { TimeLapse, Verdict }
import ./views/forecast { Forecast }
import ./views/help { Help }
import ./views/top_bar { TopBar }
import ./views/welcome { Welcome }

with SpareTime = AfterAMoment {}

task keep_address {
  restart on game.season_number

  address.show_season(game.season_number)
}

// The clock also stops for as long as a dialog covers the map.
task keep_time {
  run while game.phase == :playing and not dialogs.is_open

  await game_clock.run_to_the_ending()
}

view Page() {
  <main class="game dark" on.keydown={keys.press(event)} on.mount={keys.hear_escape()}>
    <TopBar/>
    <div class="land">
      <Board/>
      if game.phase == :over { <TimeLapse/> } else { <Forecast/> }
    </div>
    <div class="side-column">
      match game.phase {
        :getting_ready => <Welcome/>
        :playing | :paused => <Chores/>
        :over => <Verdict/>
      }
      if game.phase != :getting_ready { <Book key={game.phase == :over}/> }
    </div>
    if dialogs.shows_help { <Help on.close={dialogs.set_help(false)}/> }
    <ConfirmDialog/>
    <Tooltips popup_class="tip"/>
    <ToastList/>
  </main>
}
