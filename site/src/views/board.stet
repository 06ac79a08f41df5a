// The canvas, which shows the map and hears the pointer.
import browser
import ../time_lapse
import ../rules/news { news_of }
import ../draw/broom { Pose }
import ../draw/picture { Picture }
import ../draw/scene { Scene }
import ../game
import ../game_clock
import ../hands { Aim }
import ../motion
import ../rules/fences { Fence }
import ../rules/grid { center_of, column_of, row_of }
import ../rules/places

pub view Board() {
  live replay = if game.phase == :over { time_lapse.frame?.scene } else { none }
  live fences = @replay?.fences.all else game.current.fences.all

  // A screen reader couldn't keep up with a time-lapse that's playing.
  live urgency = if time_lapse.is_playing { "off" } else { "polite" }

  <div class="board" class.left-alone={time_lapse.shows_left_alone}>
    <canvas
      width="1440"
      height="960"
      role="img"
      aria-label="The inn{if time_lapse.shows_left_alone { " left alone," } else { "" }} and the desert round it"
      aria-describedby="fence-places broom-place replayed"
      class.can-grab={hands.hovered is not none and game.phase != :over}
      class.is-grabbing={hands.hold is :carrying(_)}
      on.pointerdown={hands.press(event)}
      on.pointermove={hands.move(event)}
      on.pointerup={hands.release(event)}
      on.pointercancel={hands.cancel_pointer(event)}
      on.pointerleave={hands.leave()}
      on.mount={await animate(element)}
    ></canvas>
    <Notices/>
    <ul id="fence-places" class="sr-only" aria-live={@urgency}>
      for id, fence in @fences key id { <li>"Fence {id + 1}: {describe(fence)}"</li> }
    </ul>
    <BroomPlace/>
    <ul id="replayed" class="sr-only" aria-live={@urgency}>
      if @replay is some(scene) { <Replayed scene={scene}/> }
    </ul>
  </div>
}

// What a picture of the time-lapse shows, besides its fences.
view Replayed(scene: Scene) {
  for index, place in places.all key index {
    <li>
      "{place.label()}: {place.reading(scene.depths, scene.fences).depth} deep"
      if place is :door(door) and scene.sign == door { ", with the sign" }
    </li>
  }
  <li>"Guests: {scene.walkers.size} outside, {scene.beds_taken.size} in bed"</li>
}

view Notices() {
  live news = news_of(game.current)

  <div class="notices" role="status">
    if game.phase == :over {
      <p class="whose">
        if time_lapse.shows_left_alone { "The inn left alone" } else { "Your inn" }
      </p>
    }
    if game.phase == :paused { <p>"Paused. You can still move fences."</p> }
    if game.is_looking_ahead { <p>"The arrows and shelters are tomorrow's."</p> }
    if @news is some(news) { <p class.urgent={news.is_urgent}>{news.text}</p> }
  </div>
}

fn describe(fence: Fence) -> Text {
  "column {column_of(fence.middle)}, row {row_of(fence.middle)}, running {fence.along.label}"
}

// The wind can change a cell's depth in every tick, and a screen reader would read out each change.
// So this keeps up with the player at once, and with the wind every few seconds.
view BroomPlace() {
  var words = ""

  task keep_up {
    restart on hands.aim, game.current.broom.swept, game.phase

    @words = ""
    while hands.aim is some(aim) {
      @words = describe_broom(aim)
      await sleep(4s)
    }
  }

  <p id="broom-place" class="sr-only" aria-live="polite" aria-atomic="true">{@words}</p>
}

fn describe_broom(aim: Aim) -> Text {
  place = "column {column_of(aim.at)}, row {row_of(aim.at)}"
  "Broom: {place}, pointing {aim.toward.label}, {game.current.sand.depths[aim.at]} deep"
}

fn animate(canvas: HTMLCanvasElement) {
  pen = canvas.get_context("2d", alpha: false) else return
  var picture = Picture(pen, motion.is_reduced())
  var last_frame = await Window.next_frame()
  loop {
    now = await Window.next_frame()
    picture.draw(scene_now(), motion.seconds_between(last_frame, now))
    last_frame = now
  }
}

// Finding who has no way to go takes a search, so it's done when the season changes, and not in
// each frame.
live season_scene = Scene.of(game.current)

fn scene_now() -> Scene {
  if game.phase == :over {
    return time_lapse.frame?.scene else panic("a season that's over has pictures")
  }

  var scene = Scene { ..@season_scene, since_tick: game_clock.since_tick }
  if game.is_looking_ahead { scene.wind_map = game.tomorrows_air }
  scene.highlighted = hands.fence_id else hands.hovered
  if hands.hold is :carrying(carry) and carry.wanted != scene.fences.all[carry.id] {
    scene.refused = carry.wanted
  }

  scene.broom = match hands.hold {
    :sweeping(stroke) => Pose { at: stroke.at, landed: stroke.landed }
    :aiming(aim) => Pose { at: center_of(aim.at), aim: aim.toward, landed: hands.landed }
    else => none
  }

  scene
}
