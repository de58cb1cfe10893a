// Her head, with the origin between her ears.
import shading { Vec2, fract, srgb, vec2, white }
import ./shapes { Shape, arc, disc, oval, rod }

pub const skin = srgb(0xf5c6a0)
const hair = srgb(0xeceaf0)
const hair_line = srgb(0xb0acbe)
const blush = srgb(0xec6f66)
const crease = srgb(0xc98a68)
const lips = srgb(0x93303a)
const dark_brown = srgb(0x38221c)
const wire = srgb(0x9a6a1c)

pub fn head(time: F32, delight: F32) -> List<Shape> {
  behind: List<Shape> = [
    rod(vec2(-5.6, -12), vec2(5.2, -9.2), 0.35, wire),
    oval(vec2(0, -9.8), vec2(4.2, 3.4), hair),
    arc(vec2(0, -8.6), vec2(0, -2.9), 1.1, 0.1, hair_line),
    oval(vec2(0, -1.8), vec2(8.7, 7.4), hair),
    disc(vec2(-7.4, 1.4), 1.5, skin),
    disc(vec2(7.4, 1.4), 1.5, skin),
    oval(vec2(0, 0.8), vec2(7.4, 7.5), skin),
  ]

  middle: List<Shape> = [
    arc(vec2(0, 0.6), vec2(0, -0.9), 0.9, 0.15, wire),
    oval(vec2(0, 2.2), vec2(1.5, 1.3), blush).soft(0.5),
    arc(vec2(0, 2), vec2(0, 1.1), 1.2, 0.13, crease),
    arc(vec2(0, 2.1), vec2(0, 3.3), 0.65 + 0.2 * delight, 0.22, lips),
    oval(vec2(0, 5.4 + 0.3 * delight), vec2(0.2, 0.1) + vec2(1.5, 0.9) * delight, lips).flat(),
  ]

  // She blinks now and then, and shuts her eyes for longer while she sings.
  is_shut = fract(time / 4.3) > 0.965 - 0.6 * delight
  behind + half(-1, is_shut) + half(1, is_shut) + middle
}

// `side` is -1.0 or 1.0.
fn half(side: F32, is_eye_shut: Bool) -> List<Shape> {
  lens = vec2(side * 3, 0.1)
  parts: List<Shape> = [
    disc(vec2(side * 7.7, 3.2), 0.75, white),
    oval(vec2(side * 4.1, -5), vec2(5, 2.5), hair, tilt: side * 0.6),
    arc(vec2(side * 0.4, 0.4), vec2(side * 3.9, -5.7), 0.45, 0.09, hair_line),
    disc(vec2(side * 4.5, 3.3), 2.5, blush).soft(0.75),
    arc(vec2(side * 1.4, 4.9), vec2(side * 1.4, -0.6), 0.55, 0.1, crease),
    disc(lens, 2.2, white).flat(0.3),
    arc(lens, vec2(2.2, 0), 3.15, 0.16, wire),
    rod(vec2(side * 5.2, -0.1), vec2(side * 7.2, -0.4), 0.13, wire).flat(),
  ]

  parts + eye(lens, is_eye_shut)
}

// She keeps an eye on the pot.
fn eye(center: Vec2, is_shut: Bool) -> List<Shape> {
  if is_shut {
    return [arc(center + vec2(0, 0.8), vec2(0, -1.2), 1.1, 0.2, dark_brown)]
  }

  [
    oval(center - vec2(0.4, 0), vec2(0.72, 0.9), dark_brown).flat(),
    disc(center - vec2(0.65, 0.35), 0.25, white).flat(),
    arc(center + vec2(-0.2, 0.6), vec2(0, -1.8), 0.7, 0.09, crease),
  ]
}
