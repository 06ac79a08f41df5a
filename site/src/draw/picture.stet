// Puts the whole picture together, from the ground up.
import browser
import ../rules/grid { columns, rows }
import ../rules/grounds
import ../rules/guest { Guest }
import ./daylight
import ./figures
import ./ground
import ./inn
import ./pen { Pen, cover_with }
import ./relief { Relief }
import ./scene { Scene }
import ./wind { Dust }

// The dunes take the most work to paint, and change slowly, so they're painted less often.
const seconds_between_reliefs = 0.045

pub type Picture {
  pen: Pen,
  ground: Pen,
  dunes: Pen,
  shelter: Pen,
  relief: Relief,
  dust: Dust = Dust(),
  since_relief: F64 = 1000.0,
  age: F64 = 0.0,
  is_calm: Bool,
}

// A calm picture leaves out the motion that's only for show.
pub fn Picture.new(canvas_pen: Pen, is_calm: Bool) -> Picture {
  pen.measure_in_cells(canvas_pen)
  Picture {
    pen: canvas_pen,
    ground: ground.paint(canvas_pen.canvas.width, canvas_pen.canvas.height),
    dunes: pen.new_layer(relief.width, relief.height),
    shelter: pen.new_layer(columns, rows),
    relief: Relief(),
    is_calm,
  }
}

// `seconds` is the time since the last frame.
pub fn Picture.draw(edit self, scene: Scene, seconds: F64) {
  if [@pen, @ground, @dunes, @shelter].any(pen.is_wiped) {
    // Nothing can be painted until the browser has given the canvas back.
    if @pen.is_context_lost() catch _ { false } { return }
    self = Picture(@pen, @is_calm)
  }

  @since_relief += seconds
  if @since_relief >= seconds_between_reliefs { @paint_dunes(scene) }
  if not @is_calm {
    @age += seconds
    @dust.blow(scene.air, scene.strength, seconds)
  }

  @draw_land(scene)
  @draw_standing_things(scene)
  @dust.draw(@pen, scene.air, scene.strength)
  daylight.draw(@pen, scene.hour, scene.beds_taken)
  if scene.sign is some(door) { figures.draw_sign(@pen, door) }

  // A plea is drawn over the broom, and the broom's aim over the plea.
  scene.broom?.draw(@pen, @age)
  for (guest, plea) in scene.pleas {
    figures.draw_plea(@pen, guest, plea, figures.position(guest, scene.since_tick))
  }

  scene.broom?.draw_aim(@pen)
}

fn Picture.paint_dunes(edit self, scene: Scene) {
  share = 1.0 - (-@since_relief / scene.lag).exp()
  @since_relief = 0.0
  if not @relief.follow(scene.depths, share) { return }
  @relief.paint(scene.air.toward)
  @dunes.put_image_data(ImageData(@relief.pixels, relief.width, sh: relief.height), 0, 0)
}

fn Picture.draw_land(self, scene: Scene) {
  cover_with(@pen, @ground)
  cover_with(@pen, @dunes)
  if scene.wind_map is some(air) {
    wind.draw_shelter(@pen, @shelter, air)
    wind.draw_lanes(@pen, air, @age)
  }

  for guest in scene.walkers { figures.draw_route(@pen, guest) }
}

fn Picture.draw_standing_things(self, scene: Scene) {
  @draw_guests(scene, guest => grid.row_of(guest.at) < grounds.west_lodge.top)
  inn.draw(@pen, scene.beds_taken)
  inn.draw_drifts(@pen, @dunes, @relief.depths)
  inn.draw_in_wind(@pen, scene.air.toward.unit(), @age)
  @draw_fences(scene)
  @draw_guests(scene, guest => grid.row_of(guest.at) >= grounds.west_lodge.top)
}

fn Picture.draw_fences(self, scene: Scene) {
  if scene.refused is some(fence) { figures.mark_fence(@pen, "rgb(214 40 40 / 0.55)", fence) }
  for id, fence in scene.fences.all {
    if scene.highlighted == id { figures.mark_fence(@pen, "rgb(255 255 255 / 0.6)", fence) }
    figures.draw_fence(@pen, fence, id + 1, @relief.depths)
  }
}

fn Picture.draw_guests(self, scene: Scene, is_wanted: fn(Guest) -> Bool) {
  for guest in scene.walkers.filter(is_wanted).sorted_by(guest => guest.at) {
    figures.draw_guest(@pen, guest, figures.position(guest, scene.since_tick), @age)
  }
}
