// Turns the seconds between frames into whole ticks, at her tempo.
import ./rhythm { Tempo, fastest_tempo }

// The pot stands still between frames, so a tap may come so many ticks after its time, or before.
pub type Offset = Int where -fastest_tempo <= it <= fastest_tempo

pub type FrameClock {
  // Every tick that there has been. The pot's own `tick` is only her place in her phrase, which
  // goes back to 0 every four bars, and when she comes in after a lesson.
  pub readonly ticks: Int = 0,
  // The part of a tick that has passed since the last whole one. It only smooths the picture, so
  // the marks don't depend on the frame rate.
  pub readonly spare: F64 = 0.0,
  // How many ticks passed in the latest frame that had any.
  pub readonly frame_ticks: Size = 0,
  // The seconds after the latest frame that don't count, since her phrase began again meanwhile.
  waiting: F64 = 0.0,
  seconds: F64 = 0.0,
}

pub fn FrameClock.new() -> FrameClock { FrameClock {} }

// A frame comes so many seconds after the one before. Returns how many ticks are now due.
pub fn FrameClock.begin_frame(edit self, seconds: F64, tempo: Tempo) -> Size {
  claim @ticks == old @ticks and @frame_ticks >= result

  @seconds += seconds
  @spare += max(seconds - @waiting, 0.0) * F64(tempo)
  @waiting = max(@waiting - seconds, 0.0)

  var due: Size = 0
  while @spare >= 1.0 {
    due += 1
    @spare -= 1.0
  }

  if due > 0 { @frame_ticks = due }
  due
}

pub fn FrameClock.count_tick(edit self) { @ticks += 1 }

// Counts the seconds that its ticks would have taken, for ticks that passed with no frames.
pub fn FrameClock.catch_up(edit self, tempo: Tempo) { @seconds = F64(@ticks) / F64(tempo) }

// Times the ticks afresh from a moment so many seconds after the latest frame. The soup can't go
// back, so it waits until the next tick is a whole tick after that moment.
pub fn FrameClock.restart_at(edit self, seconds: F64, tempo: Tempo) {
  @waiting = seconds + @spare / F64(tempo)
}

// Where a moment falls among the ticks, given its seconds after the latest frame.
pub fn FrameClock.offset_of(self, seconds: F64, tempo: Tempo) -> Offset {
  ticks = (@spare + (seconds - @waiting) * F64(tempo)).floor()
  ticks.to_int_clamped(-fastest_tempo, fastest_tempo)
}

// The seconds that move the flames and the steam, whatever her tempo. They begin again each hour,
// to fit an F32.
pub fn FrameClock.time(self) -> F32 { F32(@seconds % 3600.0) }
