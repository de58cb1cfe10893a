// What she sounds like. Each sound is worked out here, as samples, and none is a recording.
import math { tau }
import shading { exp, random, sin, smoothstep }
import ./pot { Pot }
import ./recipe { longest_swing, ticks_per_phrase }
import ./rhythm { Tempo, Voice }

pub const sample_rate = 32_000
const sample_count = sample_rate * 3 / 10

// A hummed note is so many semitones above the D that's next to middle C.
pub type Sound = stroke(Voice) | hum(Int)

// `delay` is in seconds.
pub data Cue { sound: Sound, loudness: F64 = 1.0, delay: F64 = 0.0 }

// The air that she hums when the pot is in flower. It lasts for one phrase.
const air = [
  0, 4, 7, 4, 9, 7, 4, 7,
  12, 9, 7, 4, 2, 4, 2, -3,
  0, 4, 7, 4, 9, 7, 9, 12,
  14, 12, 9, 7, 4, 2, 0, 0,
]

// The sounds of the last few ticks. A frame hears of a beat up to two ticks late, so the newer ones
// wait a little, which keeps them evenly spaced.
pub fn cues(soup: Pot, ticks: Int, tempo: Tempo, is_humming: Bool) -> List<Cue> {
  claim every cue in result {
    cue.sound is not :stroke(voice)
      or any mark in soup.marks { mark.beat.voice == voice and mark.age < ticks }
  }

  var all = List<Cue>()
  for mark in soup.marks.filter(mark => mark.age < ticks) {
    delay = F64(max(2 - mark.age, 0)) / F64(tempo)
    loudness = 0.4 + 0.6 * F64(mark.beat.swing) / F64(longest_swing)
    all.push(Cue { sound: :stroke(mark.beat.voice), loudness, delay })
    if is_humming and mark.beat.voice == :clack {
      tick = (soup.tick - mark.age).floor_mod(ticks_per_phrase)
      all.push(Cue { sound: :hum(air[tick * air.size / ticks_per_phrase]), delay })
    }
  }

  all
}

pub fn Sound.samples(self) -> List<F32> {
  List.filled_by(sample_count, k => {
    (time, hiss) = (F32(k) / sample_rate, random(k) * 2 - 1)
    @level(time, hiss) * smoothstep(0.3, 0.2, time)
  })
}

fn Sound.level(self, time: F32, hiss: F32) -> F32 {
  match self {
    :stroke(:clack) => 0.3 * click(time, hiss, 1)
    :stroke(:grace) => 0.2 * click(time, hiss, 1.25)
    :stroke(:roll) => 0.17 * rattle(time, hiss)
    :stroke(:heel) => 0.36 * thump(time, hiss)
    :hum(semitones) => 0.06 * voice(time, 293.66 * F32(2).pow(F32(semitones) / 12))
  }
}

// A tone of this many cycles a second, which fades to about a third in `decay` seconds.
fn ring(time: F32, pitch: F32, decay: F32) -> F32 { sin(time * pitch * tau) * exp(-time / decay) }

fn click(time: F32, hiss: F32, pitch: F32) -> F32 {
  0.35 * hiss * exp(-time / 0.005)
    + 0.3 * ring(time, 1380 * pitch, 0.012)
    + 0.25 * ring(time, 2350 * pitch, 0.018)
    + 0.1 * ring(time, 4130 * pitch, 0.03)
}

// The spoons click on each of four fingers.
fn rattle(time: F32, hiss: F32) -> F32 {
  finger = min((time / 0.031).floor(), 3)
  click(time - finger * 0.031, hiss, 1.2 - finger * 0.07)
}

fn thump(time: F32, hiss: F32) -> F32 {
  0.45 * ring(time, 92, 0.06)
    + 0.3 * ring(time, 187, 0.035)
    + 0.17 * ring(time, 430, 0.018)
    + 0.08 * hiss * exp(-time / 0.004)
}

fn voice(time: F32, pitch: F32) -> F32 {
  phase = time * pitch * tau + 0.4 * sin(time * 5.5 * tau)
  (sin(phase) + 0.35 * sin(phase * 2) + 0.12 * sin(phase * 3)) * smoothstep(0, 0.03, time)
    * exp(-time * 2)
}
