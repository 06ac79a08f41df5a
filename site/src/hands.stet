// What the player is doing on the map with a pointer.
import widgets/toasts
import ./game
import ./held_broom
import ./rules/fences { Fence, FenceId }
import ./rules/grid { Cell, Direction, Point, cell_near, center_of, columns, point }

// `wanted` is where the pointer has the fence, which is where it stands unless there's no room.
pub data Carry {
  id: FenceId,
  before: Fence,
  pressed_at: Point,
  wanted: Fence,
  is_drag: Bool = false,
}

// The broom goes the way that it was last pushed, from `pushed_from`, and downwind until then.
pub data Stroke { at: Point, pushed_from: Point, toward: Direction, landed: Cell? = none }

pub type Gesture = idle | carrying(Carry) | sweeping(Stroke)

pub var gesture = Gesture.idle
pub var hovered: FenceId? = none

// The fence that the keys move, which is the last one that was picked up or chosen.
pub var chosen: FenceId? = none

// A second finger is ignored while the first is down.
var pointer_id = 0

fn on_map(event: PointerEvent) -> Point { point(event.x, event.y) * cells_per_pixel(event) }

fn cells_per_pixel(event: PointerEvent) -> F64 { F64(columns) / max(event.width, 1.0) }

fn fence_under(event: PointerEvent) -> FenceId? {
  reach = max(1.4, cells_per_pixel(event) * if event.touch { 20.0 } else { 10.0 })
  game.current.fences.near(on_map(event), reach)
}

pub fn press(event: PointerEvent) {
  held_broom.put_down()
  if @gesture != :idle or event.button != 0 or game.phase == :over { return }
  @pointer_id = event.id
  @chosen = fence_under(event)
  if @chosen is some(id) {
    fence = game.current.fences.all[id]
    @gesture = :carrying(Carry { id, before: fence, pressed_at: on_map(event), wanted: fence })
  } else {
    at = on_map(event)
    @gesture = :sweeping(Stroke { at, pushed_from: at, toward: game.current.air.toward })
    sweep_once()
  }
}

pub fn move(event: PointerEvent) {
  match @gesture {
    :idle => @hovered = if event.touch { none } else { fence_under(event) }
    _ if event.id != @pointer_id => {}
    :carrying(carry) => drag(carry, on_map(event) - carry.pressed_at, cells_per_pixel(event))
    :sweeping(stroke) => @gesture = :sweeping(stroke.moved_to(on_map(event)))
  }
}

fn Stroke.moved_to(self, at: Point) -> Stroke {
  push = at - @pushed_from
  if push.length() < 1.0 { return Stroke { ..self, at } }
  toward = Direction.all.max_by(direction => direction.unit().dot(push)) else @toward
  Stroke { ..self, at, pushed_from: at, toward }
}

task keep_sweeping {
  run while @gesture is :sweeping(_)

  loop {
    await sleep(80ms)
    sweep_once()
  }
}

fn sweep_once() {
  :sweeping(stroke) = @gesture else return
  landed = game.sweep(cell_near(stroke.at), stroke.toward)
  @gesture = :sweeping(Stroke { ..stroke, landed })
}

fn drag(carry: Carry, moved: Point, scale: F64) {
  // A click is allowed to wobble by a few pixels.
  if not carry.is_drag and moved.length() < 6.0 * scale { return }
  wanted = Fence { ..carry.wanted, middle: cell_near(center_of(carry.before.middle) + moved) }
  carry_to(carry, wanted)
}

fn carry_to(carry: Carry, wanted: Fence) {
  @gesture = :carrying(Carry { ..carry, wanted, is_drag: true })
  game.move_fence(carry.id, wanted)
}

pub fn release(event: PointerEvent) {
  if event.id != @pointer_id { return }
  ended = copy @gesture
  @gesture = :idle
  if ended is :carrying(carry) and not carry.is_drag { turn_fence() }
}

pub fn leave() { @hovered = none }

// A fence that's being carried goes back to where it was picked up.
pub fn cancel() {
  if @gesture is :carrying(carry) { game.move_fence(carry.id, carry.before) }
  @gesture = :idle
  @chosen = none
}

pub fn interrupt(event: PointerEvent) {
  if event.id == @pointer_id { cancel() }
}

// A button that's let go while another window has the focus is never reported.
task let_go_on_blur {
  loop {
    await Window.wait_for(["blur"])
    cancel()
  }
}

pub fn choose(id: FenceId) {
  held_broom.put_down()
  if @gesture == :idle { @chosen = id }
}

pub fn turn_fence() {
  if @gesture is :carrying(carry) { return carry_to(carry, carry.wanted.turned()) }
  id = @chosen else return
  if game.current.fences.turned(id) is some(turned) {
    game.move_fence(id, turned)
  } else {
    toasts.show("There's no room to turn that fence. Move it into the open first.")
  }
}

pub fn nudge_fence(direction: Direction) {
  id = @chosen else return
  if @gesture == :idle and game.current.fences.nudged(id, direction) is some(nudged) {
    game.move_fence(id, nudged)
  }
}
