// The broom as the keys hold it, at one cell and pointing one way.
import ./game
import ./rules/grid { Cell, Direction, neighbor }
import ./rules/grounds { Door }
import ./rules/news { pleading_guest }

pub data Aim { at: Cell, toward: Direction }

// This is none while the broom is put down.
pub var aim: Aim? = none

// Where the last slab came down, for as long as it's seen to fly.
pub var landed: Cell? = none

pub fn take_up() {
  at = pleading_guest(game.current)?.at else Door.red.step
  @aim = Aim { at, toward: game.current.air.toward }
}

pub fn put_down() { @aim = none }

// A season ends when it's over, or when the player starts it again.
task put_down_when_the_season_ends {
  run while not game.is_under_way

  put_down()
}

pub fn nudge(direction: Direction) {
  if edit @aim is some(aim) and neighbor(aim.at, direction) is some(next) { aim.at = next }
}

pub fn turn() {
  if edit @aim is some(aim) { aim.toward = aim.toward.turned(1) }
}

pub action sweep() {
  restart if running

  Aim { at, toward } = @aim else return
  @landed = game.sweep(at, toward)
  await sleep(300ms)
  @landed = none
}
