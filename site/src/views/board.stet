// The canvas.
import browser
import ../draw/picture { Picture }
import ../draw/scene { Scene }
import ../game

pub view Board() {
  <div class="board">
    <canvas
      width="1440"
      height="960"
      role="img"
      aria-label="The inn and the desert round it"
      on.mount={await animate(element)}
    ></canvas>
  </div>
}

fn animate(canvas: HTMLCanvasElement) {
  var picture = Picture(canvas.get_context("2d", alpha: false) else return)
  var last_frame = await Window.next_frame()
  loop {
    now = await Window.next_frame()
    picture.draw(scene_now(), min(now - last_frame, 250.0) / 1000.0)
    last_frame = now
  }
}

fn scene_now() -> Scene { Scene.of(game.current, game.since_tick) }
