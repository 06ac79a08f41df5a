// What the player has in hand, and what the pointer and the keys do with it.
import widgets/toasts
import ./game
import ./rules/fences { Fence, FenceId }
import ./rules/grid { Cell, Direction, Point, cell_near, center_of, columns, neighbor, point }
import ./rules/grounds { Door }
import ./rules/news { guest_in_the_news }

// `wanted` is where the pointer has the fence, which is where it stands unless there's no room.
pub data Carry {
  id: FenceId,
  before: Fence,
  pressed_at: Point,
  wanted: Fence,
  is_drag: Bool = false,
}

// The broom goes the way that it was last pushed, from `pushed_from`, and downwind until then.
pub data Stroke { at: Point, pushed_from: Point, toward: Direction, landed: Cell? = none }

pub data Aim { at: Cell, toward: Direction }

// The keys hold a chosen fence or an aimed broom. The pointer carries or sweeps while it's down.
pub type Hold = nothing | chosen(FenceId) | aiming(Aim) | carrying(Carry) | sweeping(Stroke)

pub var hold = Hold.nothing
pub var hovered: FenceId? = none

// Where the last slab that a key swept came down, for as long as it's seen to fly.
pub var landed: Cell? = none

// A second finger is ignored while the first is down.
var pointer_id = 0

live is_pointer_down = @hold is :carrying(_) | :sweeping(_)

pub live fence_id: FenceId? = match @hold {
  :chosen(id) => id
  :carrying(carry) => carry.id
  else => none
}

pub live aim: Aim? = if @hold is :aiming(aim) { aim } else { none }

// The pointer

fn on_map(event: PointerEvent) -> Point { point(event.x, event.y) * cells_per_pixel(event) }

fn cells_per_pixel(event: PointerEvent) -> F64 { F64(columns) / max(event.width, 1.0) }

fn fence_under(event: PointerEvent) -> FenceId? {
  reach = max(1.4, cells_per_pixel(event) * if event.touch { 20.0 } else { 10.0 })
  game.current.fences.near(on_map(event), reach)
}

pub fn press(event: PointerEvent) {
  if @is_pointer_down or game.phase == :over { return }

  // The other buttons pick nothing up, but any press on the map ends sweeping by the keys.
  if event.button != 0 { return put_down_broom() }

  @pointer_id = event.id
  at = on_map(event)
  if fence_under(event) is some(id) {
    before = game.current.fences.all[id]
    @hold = :carrying(Carry { id, before, pressed_at: at, wanted: before })
  } else {
    @hold = :sweeping(Stroke { at, pushed_from: at, toward: game.current.air.toward })
    sweep_at_pointer()
  }
}

pub fn move(event: PointerEvent) {
  match @hold {
    :nothing | :chosen(_) | :aiming(_) => @hovered = if event.touch {
      none
    } else {
      fence_under(event)
    }
    _ if event.id != @pointer_id => {}
    :carrying(carry) => drag(carry, on_map(event) - carry.pressed_at, cells_per_pixel(event))
    :sweeping(stroke) => @hold = :sweeping(stroke.moved_to(on_map(event)))
  }
}

fn Stroke.moved_to(self, at: Point) -> Stroke {
  push = at - @pushed_from
  if push.length() < 1.0 { return Stroke { ..self, at } }
  toward = Direction.all.max_by(direction => direction.unit().dot(push)) else @toward
  Stroke { ..self, at, pushed_from: at, toward }
}

task keep_sweeping {
  run while @hold is :sweeping(_)

  loop {
    await sleep(80ms)
    sweep_at_pointer()
  }
}

fn sweep_at_pointer() {
  :sweeping(stroke) = @hold else return
  thrown_to = game.sweep(cell_near(stroke.at), stroke.toward)
  @hold = :sweeping(Stroke { ..stroke, landed: thrown_to })
}

fn drag(carry: Carry, moved: Point, scale: F64) {
  // A click is allowed to wobble by a few pixels.
  if not carry.is_drag and moved.length() < 6.0 * scale { return }
  wanted = Fence { ..carry.wanted, middle: cell_near(center_of(carry.before.middle) + moved) }
  carry_to(carry, wanted)
}

fn carry_to(carry: Carry, wanted: Fence) {
  @hold = :carrying(Carry { ..carry, wanted, is_drag: true })
  game.move_fence(carry.id, wanted)
}

// A fence that's set down stays chosen, so that the keys can go on with it.
pub fn release(event: PointerEvent) {
  if event.id != @pointer_id { return }
  match copy @hold {
    :carrying(carry) => {
      @hold = :chosen(carry.id)
      if not carry.is_drag { turn_fence(carry.id) }
    }
    :sweeping(_) => @hold = :nothing
    else => {}
  }
}

pub fn leave() { @hovered = none }

pub fn cancel_pointer(event: PointerEvent) {
  if event.id == @pointer_id { interrupt() }
}

// The keys

pub fn choose(id: FenceId) {
  if not @is_pointer_down { @hold = :chosen(id) }
}

pub fn take_up_broom() {
  // Putting a carried fence back can change who's pleading, so that comes first.
  let_go()
  at = guest_in_the_news(game.current)?.at else Door.red.step
  @hold = :aiming(Aim { at, toward: game.current.air.toward })
}

pub fn nudge(direction: Direction) {
  match @hold {
    :chosen(id) if game.current.fences.nudged(id, direction) is some(nudged) =>
      game.move_fence(id, nudged)
    :aiming(aim) if neighbor(aim.at, direction) is some(at) => @hold = :aiming(Aim { ..aim, at })
    else => {}
  }
}

pub fn turn() {
  match @hold {
    :chosen(id) => turn_fence(id)
    :carrying(carry) => carry_to(carry, carry.wanted.turned())
    :aiming(aim) => @hold = :aiming(Aim { ..aim, toward: aim.toward.turned(1) })
    :nothing | :sweeping(_) => {}
  }
}

fn turn_fence(id: FenceId) {
  if game.current.fences.turned(id) is some(turned) {
    game.move_fence(id, turned)
  } else {
    toasts.show("There's no room to turn that fence. Move it into the open first.")
  }
}

pub action sweep_at_aim() {
  restart if running

  Aim { at, toward } = @aim else return
  @landed = game.sweep(at, toward)
  await sleep(300ms)
  @landed = none
}

// Letting go

// A fence that's being carried goes back to where it was picked up.
pub fn let_go() {
  if @hold is :carrying(carry) { game.move_fence(carry.id, carry.before) }
  @hold = :nothing
}

// An aimed broom is all that stays in hand when the player is called away.
pub fn interrupt() {
  if @aim is none { let_go() }
}

// A button that's let go while another window has the focus is never reported.
task interrupt_on_blur {
  loop {
    await Window.wait_for(["blur"])
    interrupt()
  }
}

fn put_down_broom() {
  if @aim is not none { let_go() }
}

// A season ends when it's over, or when the player starts it again.
task put_down_broom_when_the_season_ends {
  run while not game.is_under_way

  put_down_broom()
}
