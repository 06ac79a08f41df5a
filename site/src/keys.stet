// The keyboard's commands.
import browser
import widgets/shortcuts { Command, Listener }
import ./dialogs
import ./game
import ./game_clock
import ./hands
import ./moves
import ./rules/fences { FenceId }
import ./rules/grid { Direction }
import ./time_lapse

pub type Action =
  | choose(FenceId)
  | take_broom
  | nudge(Direction)
  | turn
  | sweep
  | let_go
  | move_sign
  | pause
  | hurry
  | look_ahead
  | switch_inns
  | help

pub live all: List<Command<Action>> = [
  Command { id: :choose(0), label: "Choose fence 1", keys: "1" },
  Command { id: :choose(1), label: "Choose fence 2", keys: "2" },
  Command { id: :choose(2), label: "Choose fence 3", keys: "3" },
  Command { id: :choose(3), label: "Choose fence 4", keys: "4" },
  Command { id: :take_broom, label: "Take up the broom", keys: "b" },
  Command { id: :nudge(:north), label: "Move it north", keys: "up" },
  Command { id: :nudge(:south), label: "Move it south", keys: "down" },
  Command { id: :nudge(:west), label: "Move it west", keys: "left" },
  Command { id: :nudge(:east), label: "Move it east", keys: "right" },
  Command { id: :turn, label: "Turn it", keys: "r" },
  Command { id: :sweep, label: "Sweep a slab", keys: "s" },
  Command { id: :let_go, label: "Let it go", keys: "escape" },
  Command { id: :move_sign, label: "Move the sign on", keys: "d" },
  Command { id: :pause, label: "Pause or resume", keys: "p" },
  Command { id: :hurry, label: "Hurry", keys: "h" },
  Command { id: :look_ahead, label: "Show tomorrow's wind", keys: "t" },
  Command { id: :switch_inns, label: "Time-lapse: left alone", keys: "l" },
  Command { id: :help, label: "How to play", keys: "?" },
]

var listener = Listener()

// Keys that have nothing to do are left to the browser, which scrolls with the arrows.
fn applies(action: Action) -> Bool {
  match action {
    :help => true
    :switch_inns => game.phase == :over
    _ if game.phase == :over => false
    :nudge(_) | :turn | :let_go => hands.fence_id is not none or hands.aim is not none
    :sweep => hands.aim is not none
    :move_sign => game.is_under_way
    else => true
  }
}

pub fn press(event: KeyEvent) {
  action = @listener.press(event, @all.filter(command => applies(command.id))) else return
  match action {
    :nudge(direction) => hands.nudge(direction)
    :sweep => hands.sweep_at_aim()
    _ if event.repeat => {}
    :let_go => {}  // This is listed for the help, and it's `hear_escape` that acts on it.
    :choose(id) => hands.choose(id)
    :take_broom => hands.take_up_broom()
    :turn => hands.turn()
    :move_sign => moves.move_sign_on()
    :pause => game.play_or_pause()
    :hurry => game_clock.toggle_hurry()
    :look_ahead => game.toggle_looking_ahead()
    :switch_inns => time_lapse.switch_inns()
    :help => {
      hands.interrupt()
      dialogs.set_help(true)
    }
  }
}

// The first key after a click brings up the tooltip of the button that was clicked. A tooltip keeps
// an Escape from `press`, so this hears the key before it does. An open dialog still gets it alone.
pub fn hear_escape() {
  window.on_keydown(event => {
    if event.key != "Escape" or event.repeat or not applies(:let_go) { return }
    if document.query_selector("dialog[open]") is none { hands.let_go() }
  }, capture: true)
}
