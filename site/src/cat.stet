// The cat on the rug. Her tail keeps time, and she wakes to look when the pot is in flower.
import math { tau }
import shading { Vec2, black, direction, sin, srgb, vec2 }
import ./cloth { linen }
import ./pose { Pose }
import ./shapes { Shape, arc, disc, limb, oval, rod }

const ginger = srgb(0xe8963c)
const pink = srgb(0xe88a8a)
const eye_green = srgb(0xb6e05c)
const ink = srgb(0x40220e)

pub fn figure(pose: Pose) -> List<Shape> {
  breath = sin(pose.time * 1.7) * 0.15
  body: List<Shape> = [
    oval(vec2(0, 3.4), vec2(10, 2.6), black).soft(0.7),
    oval(vec2(0.5, -breath), vec2(6.8, 4 + breath), ginger).printed(:tabby),
    oval(vec2(3.2, 1.2), vec2(3.2, 2.7), ginger, tilt: 0.6).printed(:tabby),
    oval(vec2(-6, 3.3), vec2(1.7, 0.95), linen),
    oval(vec2(-2.8, 3.5), vec2(1.7, 0.95), linen),
  ]

  neck = vec2(-4.6, 0.2 - 2.6 * pose.delight)
  raised_head = head(pose.delight > 0.5).map(part => part.posed(neck, 0.3 * pose.delight - 0.2))
  (tail(pose.bar) + body + raised_head).map(part => part.posed(vec2(29.5, 21), 0))
}

fn tail(bar: F32) -> List<Shape> {
  var parts = List<Shape>(), joint = vec2(6, 1), heading: F32 = -0.3
  for k in 0..7 {
    heading += -0.22 + 0.2 * sin(bar * 2 * tau - F32(k) * 0.5)
    next = joint + direction(heading) * 1.2
    parts.push(
      rod(joint, next, 0.9, if k == 6 { linen } else { ginger * (0.9 - F32(k % 2) * 0.35) }).flat()
    )
    joint = next
  }

  parts
}

fn head(is_awake: Bool) -> List<Shape> {
  sides: [F32; 2] = [-1, 1]
  var parts =
    sides.map(side => limb(vec2(side * 1.7, -1.6), vec2(side * 2.6, -3.9), 1.3, 0.3, ginger))
  parts.push(oval(Vec2.zero(), vec2(3.5, 2.9), ginger))
  for side in sides {
    eye = vec2(side * 1.4, -0.3)
    parts.push(disc(vec2(side * 0.6, 1.4), 0.85, linen).flat())
    parts.push(rod(vec2(side * 1.5, 1.3), vec2(side * 4.6, 1), 0.07, linen).flat())
    if is_awake {
      parts.push(disc(eye, 0.85, eye_green))
      parts.push(oval(eye - vec2(0.2, 0), vec2(0.28, 0.6), black).flat())
    } else {
      parts.push(arc(eye - vec2(0, 0.3), vec2(0, 0.7), 1.1, 0.13, ink))
    }
  }

  parts + [oval(vec2(0, 0.8), vec2(0.5, 0.35), pink).flat()]
}
