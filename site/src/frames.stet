// The browser's clock, which gives each frame and each event a time in milliseconds.

// A hidden tab gets no frames, so the time between two is limited.
const longest_seconds = 0.25

var latest: F64? = none

// It's negative for an event that happened before the latest frame, and was heard only after it.
pub fn seconds_after_latest(time: F64) -> F64 {
  then = @latest else return 0.0
  ((time - then) / 1000.0).clamp(-longest_seconds, longest_seconds)
}

// Returns the seconds since the frame before.
pub fn begin(time: F64) -> F64 {
  seconds = seconds_after_latest(time)
  @latest = time
  seconds
}

pub fn whole_milliseconds(time: F64) -> Int { time.round().to_int() else panic("not a time") }
