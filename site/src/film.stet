// The pictures for a time-lapse, which are one for every half hour of a season and one for its end.
// So in any two films, the same place holds the same moment, until one of them has ended.
import ./draw/scene { Scene }
import ./rules/calendar { ticks_per_hour }
import ./rules/season { Season }

const ticks_between_frames = ticks_per_hour / 2

pub data Frame { tick: Int, scene: Scene }

pub fn record(edit frames: List<Frame>, season: Season) {
  if season.tick % ticks_between_frames == 0 or season.is_over() {
    frames.push(Frame { tick: season.tick, scene: Scene.of(season).for_replay() })
  }
}

// A film that has ended holds its last picture.
pub fn frame_at(frames: [Frame], place: Int) -> read Frame? {
  frames.get(min(place, frames.size - 1))
}
