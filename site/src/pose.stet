// How she's holding herself. It's worked out from the pot's newest marks and her next beats, so a
// stroke lands in the very frame where its mark appears.
import shading { exp, saturate, smoothstep, sqrt }
import ./kitchen { Kitchen }
import ./recipe { ticks_per_phrase }
import ./rhythm { Voice }

// A stroke that's farther off than this many ticks doesn't affect her pose.
const horizon = 64

// She lingers at each blow for this many ticks.
const linger = 2

// The ticks since a voice's last stroke, and until its next.
pub data Stroke { since: F32, until: F32 }

// How far she has drawn back, from 0.0 at the blow to 1.0.
pub fn Stroke.lift(self) -> F32 {
  min(smoothstep(linger, 13, @since), sqrt(saturate(@until / 10)))
}

// The same for a limb that stays down until it's about to be needed.
pub fn Stroke.wind_up(self) -> F32 { @lift() * smoothstep(52, 26, @until) }

// It's 1.0 at the blow, and dies away.
pub fn Stroke.jolt(self) -> F32 { exp(-@since / 7) }

pub data Pose {
  clack: Stroke,
  heel: Stroke,
  roll: Stroke,
  grace: Stroke,
  // The foot that came down last is -1.0 on our left, and 1.0 on our right.
  planted_foot: F32,
  // This eases from 0.0 to 1.0 when the pot comes into flower.
  delight: F32,
  bar: F32,
  time: F32,
}

pub fn Pose.new(kitchen: Kitchen, delight: F32 = 0) -> Pose {
  Pose {
    clack: stroke_of(kitchen, :clack),
    heel: stroke_of(kitchen, :heel),
    roll: stroke_of(kitchen, :roll),
    grace: stroke_of(kitchen, :grace),
    planted_foot: if kitchen.is_on_left_foot { -1 } else { 1 },
    delight,
    bar: kitchen.bar_progress(),
    time: kitchen.clock.time(),
  }
}

fn stroke_of(kitchen: Kitchen, voice: Voice) -> Stroke {
  spare = F32(kitchen.clock.spare)
  var since = F32(min(kitchen.pot.ticks_since(voice) else horizon, horizon)) + spare

  // A slow frame would miss the blow, so she holds it for the first one that shows its mark.
  if kitchen.has_just_played(voice) { since = min(since, linger) }
  Stroke { since, until: F32(ticks_until(kitchen, voice)) - spare }
}

fn ticks_until(kitchen: Kitchen, voice: Voice) -> Int {
  played = kitchen.played()
  for ahead in 1..horizon {
    beats = played.beats_at((kitchen.pot.tick + ahead) % ticks_per_phrase)
    if beats.any(beat => beat.voice == voice) { return ahead }
  }

  horizon
}
