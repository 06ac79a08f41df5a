import browser
import ./draw/picture { Picture }
import ./draw/scene { Scene }
import ./rules/calendar
import ./rules/season { Season }

var current = Season(1)

fn animate(canvas: HTMLCanvasElement) {
  var picture = Picture(canvas.get_context("2d") else return)
  var last_frame = await Window.next_frame(), owed = 0.0
  loop {
    now = await Window.next_frame()
    seconds = min(now - last_frame, 250.0) / 1000.0
    last_frame = now
    owed += seconds * F64(calendar.ticks_per_second)
    while owed >= 1.0 {
      @current.advance()
      owed -= 1.0
    }

    picture.draw(Scene.of(@current, owed), seconds)
  }
}

view Page() {
  <main>
    <h1>{calendar.label(@current.tick)}</h1>
    <canvas width="1440" height="960" style.width="100%" on.mount={await animate(element)}></canvas>
  </main>
}
