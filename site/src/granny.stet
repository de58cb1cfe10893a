// Grand-maman in her chair, as a list of shapes in the room's units. Left and right are ours.
import math { tau }
import shading {
  Rgb, Vec2, black, direction, fract, mix, saturate, sin, smoothstep, srgb, vec2, white,
}
import ./cloth { linen }
import ./face { skin }
import ./pose { Pose, Stroke }
import ./puffs { lifted_by }
import ./rhythm { Voice }
import ./shapes { Shape, disc, limb, oval, rod, slab }
import ./soup { look_of }

const maple = srgb(0x9a5524)
const board = srgb(0xdcb070)
const dress = srgb(0x2d4b8e)
const shawl = srgb(0xb8283a)
const stocking = srgb(0xd8cbb8)
const leather = srgb(0x4a2a26)
const silver = srgb(0xdfe6ee)
const gold = srgb(0xf0c040)

const sides: [F32; 2] = [-1, 1]
pub const board_top: F32 = 26.6

pub fn figure(pose: Pose) -> List<Shape> {
  chair()
    + leg(pose, -1)
    + leg(pose, 1)
    + skirt(pose)
    + upper_body(pose)
    + spoon_arm(pose)
    + open_arm(pose)
    + all_sparks(pose)
    + notes(pose)
}

// ## Where her joints are

fn heel_lift(pose: Pose, side: F32) -> F32 {
  if side == pose.planted_foot { 0 } else { pose.heel.wind_up() }
}

// The underside of a heel.
pub fn heel(pose: Pose, side: F32) -> Vec2 {
  vec2(side * 5.4, board_top - 4.2 * heel_lift(pose, side))
}

// The top of a knee.
pub fn knee(pose: Pose, side: F32) -> Vec2 { vec2(side * 7, 2.6 - 2.6 * heel_lift(pose, side)) }

// The bowls of the spoons, which she beats on the right knee. A roll shakes them.
pub fn spoons(pose: Pose) -> Vec2 {
  rattle = sin(pose.roll.since * 1.6) * pose.roll.jolt()
  knee(pose, 1).mix(vec2(5, -6.5 - 3 * pose.clack.wind_up() + rattle), pose.clack.lift())
}

// It's 1.0 for as long as her fingers are on the spoons.
fn rolling(pose: Pose) -> F32 {
  max(smoothstep(24, 13, pose.roll.since), smoothstep(9, 0, pose.roll.until))
}

// Her open hand waits above the spoons. It pats them for a grace note, and for a roll it meets them
// with its top finger and lets them run down the rest.
pub fn fingers(pose: Pose) -> Vec2 {
  waiting = vec2(9.5, -15 + pose.clack.jolt())
  run = saturate(pose.roll.since / 13) * smoothstep(0, 6, pose.roll.until)
  waiting
    .mix(spoons(pose) + vec2(2.4, mix(2.4, -3.4, run)), rolling(pose))
    .mix(spoons(pose) - vec2(0, 2.8), 1 - pose.grace.lift())
}

// She rocks from the hips, twice to a bar.
fn sway(pose: Pose) -> F32 { sin(pose.bar * 2 * tau) * 0.035 }

fn shoulder(pose: Pose, side: F32) -> Vec2 { vec2(side * 9.6, -18.5).rotate(direction(sway(pose))) }

// ## What's drawn on them

// Her chair stands on a board, which gives her heels their voice.
fn chair() -> List<Shape> {
  var parts: List<Shape> = [
    slab(vec2(0, 25.3), vec2(18.5, 4), maple, flare: 1.5),
    slab(vec2(0, 24.5), vec2(18.5, 3.8), board, flare: 1.5),
    oval(vec2(0, 24), vec2(19, 3.6), black).soft(0.5),
    rod(vec2(-13, 19), vec2(13, 19), 0.7, maple * 0.6),
  ]

  for y in [F32(-26), -19, -12] { parts.push(oval(vec2(0, y), vec2(14.2, 2.3), maple)) }
  for side in sides {
    parts.push(rod(vec2(side * 13, -28), vec2(side * 14, 23), 1.1, maple))
    parts.push(disc(vec2(side * 13, -29.8), 1.6, maple))
  }

  parts + [slab(vec2(0, 5), vec2(16, 1.4), board)]
}

// The toe stays on the board while the heel rises.
fn leg(pose: Pose, side: F32) -> List<Shape> {
  (under_heel, toe) = (heel(pose, side), vec2(side * 11, board_top - 1))
  ankle = under_heel + vec2(side * 0.3, -3.2)
  [
    limb(knee(pose, side) + vec2(0, 8), ankle, 3.3, 1.7, stocking).printed(:knit),
    slab(under_heel - vec2(0, 1.2), vec2(1.4, 1.2), leather * 0.6, flare: -0.2),
    limb(ankle, toe, 2.1, 1.4, leather),
    disc(ankle.mix(toe, 0.35) - vec2(0, 0.7), 0.7, gold),
  ]
}

fn skirt(pose: Pose) -> List<Shape> {
  tilt = (knee(pose, 1).y - knee(pose, -1).y) * 0.03
  lap = knee(pose, 1).mix(knee(pose, -1), 0.5)
  thighs = sides.map(
    side => limb(vec2(side * 4.5, -1), knee(pose, side) + vec2(0, 3.5), 6.4, 5.8, dress)
      .printed(:calico)
  )
  hanging: List<Shape> = [
    slab(lap + vec2(0, 11.4), vec2(12.6, 2.2), linen, flare: 0.4, tilt: tilt),
    slab(lap + vec2(0, 6.5), vec2(12.6, 5.8), dress * 0.8, flare: 1, tilt: tilt).printed(:calico),
  ]

  hanging
    + thighs
    + [slab(vec2(-1.5, 0), vec2(5.2, 5.4), shawl, flare: 0.8, tilt: tilt + 0.1).printed(:gingham)]
}

fn upper_body(pose: Pose) -> List<Shape> {
  trunk: List<Shape> = [
    slab(vec2(0, -12.5), vec2(9.6, 9), dress, flare: 0.8).printed(:calico),
    slab(vec2(0, -4.6), vec2(10.6, 1.5), shawl).printed(:arrows),
    oval(vec2(0, -20), vec2(10.5, 4.2), shawl * 0.7),
    oval(vec2(0, -20), vec2(4.6, 4), linen),
    limb(vec2(-7.6, -19.6), vec2(0, -13), 3.8, 1.6, shawl).printed(:knit),
    limb(vec2(7.6, -19.6), vec2(0, -13), 3.8, 1.6, shawl).printed(:knit),
    disc(vec2(0, -14.4), 1.3, gold),
  ]

  nod = 0.7 * (1 - pose.heel.lift())
  head = face.head(pose.time, pose.delight)
    .map(part => part.posed(vec2(0, -29.2 + nod), sway(pose) * 2.2))
  (trunk + head).map(part => part.posed(Vec2.zero(), sway(pose)))
}

// The spoons are held back to back, and their bowls meet when they're struck.
fn spoon_arm(pose: Pose) -> List<Shape> {
  bowls = spoons(pose)
  fist = vec2(-6, -3.2) + (bowls - vec2(6, -3)) * 0.35
  elbow = vec2(-15.5, -7.5 + bowls.y * 0.08)
  along = (bowls - fist).normalize_or_zero()
  gap = 0.75 + 0.9 * min(pose.clack.lift(), min(pose.grace.lift(), pose.roll.lift()))

  var parts = sleeve(shoulder(pose, -1), elbow, fist)
  for side in sides {
    bowl = bowls + along.perpendicular() * (side * -gap)
    parts.push(limb(fist - along * 3, bowl, 0.6, 0.45, silver))
    parts.push(oval(bowl, vec2(2.9, 1.35), silver, tilt: along.y.atan2(along.x)))
    parts.push(
      rod(bowl - along - vec2(0, 0.3), bowl + along * 0.5 - vec2(0, 0.3), 0.25, white).flat()
    )
  }

  parts + [
    disc(fist, 2.5, skin),
    limb(fist - vec2(0, 1.4), fist + along * 2.8 - vec2(0, 1), 1.05, 0.85, skin),
  ]
}

fn open_arm(pose: Pose) -> List<Shape> {
  palm = fingers(pose) + vec2(3.8, 0.3)
  spread = mix(0.14, 0.36, rolling(pose))
  var parts = sleeve(shoulder(pose, 1), vec2(19.5, -6 + palm.y * 0.2), palm)
  for finger in 0..4 {
    outward = direction((F32(finger) - 1.5) * spread) * -1
    parts.push(
      limb(
        palm + vec2(0, 0.9 - F32(finger) * 0.6),
        palm + outward * 5.4 + vec2(0, 0.6 - F32(finger) * 0.4),
        0.9,
        0.7,
        skin,
      )
    )
  }

  parts + [
    limb(palm, palm + vec2(-1.2, -3.4), 1.1, 0.8, skin),
    disc(palm, 2.3, skin),
    disc(palm - vec2(0.7, 0.2), 1.8, skin).flat(),
  ]
}

fn sleeve(top: Vec2, elbow: Vec2, hand: Vec2) -> List<Shape> {
  [
    limb(top, elbow, 3.3, 2.8, dress).printed(:calico),
    limb(top * vec2(0.72, 1.1), top.mix(elbow, 0.16), 2.2, 3.9, shawl * 0.9).printed(:knit).flat(),
    disc(elbow.mix(hand, 0.08), 2.75, linen),
    limb(elbow.mix(hand, 0.14), hand, 2.15, 1.6, skin),
  ]
}

// Each blow flashes where it lands, in the color of what it brings up in the soup.
fn all_sparks(pose: Pose) -> List<Shape> {
  sparks(knee(pose, 1), pose.clack, :clack)
    + sparks(heel(pose, pose.planted_foot), pose.heel, :heel)
    + sparks(fingers(pose), pose.roll, :roll)
    + sparks(fingers(pose), pose.grace, :grace)
}

fn sparks(center: Vec2, stroke: Stroke, voice: Voice) -> List<Shape> {
  progress = stroke.since / 18
  if progress >= 1 { return [] }

  look = look_of(lifted_by(voice))
  List.filled_by(8, ray => {
    outward = direction(F32(ray) * tau / 8)
    (near, far) =
      (center + outward * (3.4 + progress * 4), center + outward * (5.4 + progress * 2.4))
    limb(near, far, 0.25, 0.75 * (1 - progress), look.light.mix(look.dark, 0.3))
      .flat(1 - progress.powi(3))
  })
}

// The air that she hums drifts off toward the pot.
fn notes(pose: Pose) -> List<Shape> {
  [F32(0), 0.33, 0.67].flat_map(head_start => {
    progress = fract(pose.bar + head_start)
    at = vec2(-11.5 - progress * 9, -31 - progress * 10 + sin((progress + head_start) * tau) * 1.2)
    strokes = [
      oval(Vec2.zero(), vec2(1.05, 0.75), shawl, tilt: -0.4),
      rod(vec2(0.85, -0.2), vec2(0.85, -3.6), 0.18, shawl),
      limb(vec2(0.95, -3.4), vec2(2.2, -2.2), 0.35, 0.15, shawl),
    ]

    alpha = pose.delight * smoothstep(0, 0.15, progress) * smoothstep(1, 0.7, progress)
    strokes.map(stroke => stroke.flat(alpha).posed(at, 0.2 - progress * 0.5))
  })
}
