// The shape of the current. Places in the soup are measured from its middle, and its radius is 1.0.
// How far along the current a thing is, is measured in turns past the spot.
import math { tau }
import shading { Vec2, direction, vec2 }
import ./pot

// Each beat breaks the surface here, on the side of the pot that's nearest to her.
pub const spot = vec2(0.9, 0)

pub const journey_turns = F32(pot.journey / pot.turn)

pub fn in_turns(distance: Int) -> F32 { F32(distance) / F32(pot.turn) }

// The soup creeps inward most slowly where it wells up at the wall.
pub fn radius_at(turns: F32) -> F32 {
  if turns < 0 { return spot.x - turns * 0.04 }
  left = max(1 - turns / journey_turns, 0)
  spot.x * left * (0.85 + 0.15 * left)
}

// `inward` and `ahead` are how far a speck lies off the middle of the groove, in turns.
pub fn place(turns: F32, inward: F32 = 0, ahead: F32 = 0) -> Vec2 {
  direction((turns + ahead) * tau) * radius_at(turns + inward)
}
