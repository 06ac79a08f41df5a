// Keeps a picture of the season every half hour, and plays them back when it's over, or else those
// of the inn left alone.
import ./film { Frame, frame_at }
import ./left_alone
import ./motion
import ./rules/season { Season }

const frames_per_second = 20.0

var frames: List<Frame> = []
pub var shown = 0
pub var is_playing = false
pub var shows_left_alone = false

live own_frame = frame_at(@frames, @shown)

live frame_left_alone = if left_alone.inn is some(inn) {
  frame_at(inn.frames, @shown)
} else {
  none
}

pub live frame = if @shows_left_alone { @frame_left_alone } else { @own_frame }

// The slider and its clock go by whichever inn ran longer, so the switch moves neither.
pub live last = max(@frames.size, left_alone.inn?.frames.size else 0) - 1
pub live tick = max(@own_frame?.tick else 0, @frame_left_alone?.tick else 0)

pub fn clear() {
  @frames = []
  @shown = 0
  @is_playing = false
  @shows_left_alone = false
}

pub fn record(season: Season) { film.record(edit @frames, season) }

pub fn switch_inns() {
  @shows_left_alone = left_alone.inn is not none and not @shows_left_alone
}

pub fn play_or_pause() {
  if not @is_playing and @shown == @last { @shown = 0 }
  @is_playing = not @is_playing
}

pub fn seek(place: Int) {
  @is_playing = false
  @shown = place.clamp(0, @last)
}

task play {
  run while @is_playing

  var last_frame = await Window.next_frame(), position = F64(@shown)
  while @shown < @last {
    now = await Window.next_frame()
    position += motion.seconds_between(last_frame, now) * frames_per_second
    last_frame = now
    @shown = position.to_int_clamped(0, @last)
  }

  @is_playing = false
}
