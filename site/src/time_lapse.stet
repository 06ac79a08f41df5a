// Keeps a picture of the season every half hour, and plays them back when it's over.
import ./draw/scene { Scene }
import ./rules/calendar { ticks_per_hour }
import ./rules/season { Season }

const ticks_between_frames = ticks_per_hour / 2
const frames_per_second = 20.0

pub data Frame { tick: Int, scene: Scene }

pub var frames: List<Frame> = []
pub var shown = 0
pub var is_playing = false

pub fn clear() {
  @frames = []
  @shown = 0
  @is_playing = false
}

pub fn record(season: Season) {
  if season.tick % ticks_between_frames == 0 or season.is_over() {
    @frames.push(Frame { tick: season.tick, scene: Scene.of(season, 0.0).for_replay() })
  }
}

pub fn play_or_pause() {
  if not @is_playing and @shown == @frames.size - 1 { @shown = 0 }
  @is_playing = not @is_playing
}

pub fn seek(frame: Int) {
  @is_playing = false
  @shown = frame.clamp(0, @frames.size - 1)
}

task play {
  run while @is_playing

  var last_frame = await Window.next_frame(), position = F64(@shown)
  while @shown < @frames.size - 1 {
    now = await Window.next_frame()
    position += min(now - last_frame, 250.0) / 1000.0 * frames_per_second
    last_frame = now
    @shown = position.to_int_clamped(0, @frames.size - 1)
  }

  @is_playing = false
}
