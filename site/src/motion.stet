// What the clock, the map and the time-lapse share about moving from frame to frame.

// A hidden tab gets no frames, so a long gap counts as a short one.
const longest_frame_ms = 250.0

// The times are those that `Window.next_frame` gives.
pub fn seconds_between(last_frame: F64, now: F64) -> F64 {
  min(now - last_frame, longest_frame_ms) / 1000.0
}

expect seconds_between(1000.0, 1125.0) == 0.125 and seconds_between(1000.0, 61_000.0) == 0.25

pub fn is_reduced() -> Bool { Window.matches_media("(prefers-reduced-motion: reduce)") }
