// Puts the whole picture together, from the ground up.
import browser
import ../rules/grid { Direction }
import ../rules/grounds { Door }
import ./daylight
import ./ground
import ./inn
import ./pen { Pen, cover_with }
import ./relief { Relief }

// All that the picture shows, whether it's happening now or being replayed.
pub data Scene { depths: List<Int>, wind: Direction, hour: F64, beds_taken: List<Door> }

// The dunes take the most work to paint, and change slowly, so they're painted less often.
const seconds_between_reliefs = 0.045

pub type Picture {
  pen: Pen,
  ground: Pen,
  dunes: Pen,
  relief: Relief,
  since_relief: F64 = 1000.0,
  age: F64 = 0.0,
}

pub fn Picture.new(canvas_pen: Pen) -> Picture {
  pen.measure_in_cells(canvas_pen)
  Picture {
    pen: canvas_pen,
    ground: ground.paint(canvas_pen.canvas.width, canvas_pen.canvas.height),
    dunes: pen.new_layer(relief.width, relief.height),
    relief: Relief(),
  }
}

pub fn Picture.draw(edit self, scene: Scene, seconds: F64) {
  @age += seconds
  @since_relief += seconds
  if @since_relief >= seconds_between_reliefs { @paint_dunes(scene) }
  cover_with(@pen, @ground)
  cover_with(@pen, @dunes)
  inn.draw(@pen, scene.beds_taken)
  inn.draw_drifts(@pen, @dunes, @relief.depths)
  inn.draw_in_wind(@pen, scene.wind.unit(), @age)
  daylight.draw(@pen, scene.hour, scene.beds_taken)
}

fn Picture.paint_dunes(edit self, scene: Scene) {
  @relief.follow(scene.depths, 1.0 - (-@since_relief / 0.5).exp())
  @relief.paint(scene.wind)
  @dunes.put_image_data(ImageData(@relief.pixels, relief.width, sh: relief.height), 0, 0)
  @since_relief = 0.0
}
