// Her corner of the kitchen. As in a folk painting, the wall faces us while the table is seen from
// above. The origin is the seat of her chair, and she's about 70 units tall.
import graphics { RenderPass }
import math { pi }
import shading {
  Rgb, Vec2, abs, black, direction, exp, floor, fract, noise, random, saturate, sin, smoothstep,
  srgb, vec2, white,
}
import ./cloth { linen }
import ./shapes { Shape, disc, limb, oval, rod, slab }

const wallpaper = srgb(0xeed9a6)
const wallpaper_flower = srgb(0xd3a070)
const panel_green = srgb(0x5f8f7c)
const pine = srgb(0xb9793c)
const walnut = srgb(0x6b3a1e)
const brass = srgb(0xe0b040)
const cloth_blue = srgb(0x3a6cb0)
const sash_red = srgb(0xc22f28)
const night = srgb(0x1b2c5e)
const snow = srgb(0xc9d8f5)
const spruce = srgb(0x14343a)

const rail_y: F32 = -8
const floor_y: F32 = 13
const table_y: F32 = 32

// `bar` is how far she is through the bar, from 0.0 to 1.0.
pub fn draw(edit pass: RenderPass, time: F32, bar: F32) {
  pass.fill(pixel => {
    at = pixel.position_2d()
    lamplight = 0.4 + 0.65 * exp(-(at - vec2(-6, 4)).length_squared() / 4200)
    backdrop(at) * lamplight
  })

  shapes.draw(edit pass, window(vec2(31, -27), time) + clock(vec2(-31, -32), bar))
}

fn backdrop(at: Vec2) -> Rgb {
  if at.y < floor_y { return wall(at) }

  hem = table_y + 1 - abs(sin(at.x * 1.1))
  floorboards(at).mix(tablecloth(at), smoothstep(-0.1, 0.1, at.y - hem))
}

fn wall(at: Vec2) -> Rgb {
  if at.y < rail_y {
    stripes = 1 - 0.06 * smoothstep(0.5, 0.7, sin(at.x * 2.26))
    return wallpaper.mix(wallpaper_flower, cloth.sprigs(at * 0.18) * 0.7) * stripes
  }

  below_rail = at.y - rail_y
  if below_rail < 1.6 { return panel_green * (1.5 - below_rail * 0.45) }
  if at.y > floor_y - 2.4 { return panel_green * 0.55 }
  groove = smoothstep(0.42, 0.5, abs(fract(at.x / 4) - 0.5))
  panel_green * (0.9 + 0.15 * noise(at * vec2(2, 0.15)) - 0.45 * groove - 1.5 * exp(-below_rail))
}

fn floorboards(at: Vec2) -> Rgb {
  across = (at.y - floor_y) / 3.8
  grain = noise(vec2(at.x * 0.08 + floor(across) * 9, at.y * 2.2))
  gap = smoothstep(0.44, 0.5, abs(fract(across) - 0.5))
  boards =
    pine * ((0.6 + 0.35 * grain + 0.25 * noise(vec2(0, floor(across) * 5))) * (1 - 0.6 * gap))

  on_rug = (at - vec2(2, 23)) / vec2(38, 7.6)
  under_table = 1 - 0.6 * smoothstep(table_y - 3, table_y + 1, at.y)
  boards.mix(rug(on_rug), smoothstep(1.01, 0.99, on_rug.length())) * under_table
}

// A rag rug, braided in rings.
fn rug(at: Vec2) -> Rgb {
  rings = at.length() * 8
  tone = sin(floor(rings) * 2.1 + 0.3)
  rag = if tone > 0.5 { sash_red } else if tone < -0.5 { cloth_blue } else { wallpaper }
  braid = sin(at.y.atan2(at.x + 0.0001) * (floor(rings) + 1) * 13 + fract(rings) * 6)
  rag.mix(wallpaper, 0.12) * ((0.45 + 0.35 * sin(fract(rings) * F32(pi))) * (1 + 0.16 * braid))
}

fn tablecloth(at: Vec2) -> Rgb {
  inward = at.y - table_y
  eyelet =
    smoothstep(0.45, 0.3, vec2((fract(at.x * 1.1 / F32(pi)) - 0.5) * 2.86, inward - 1.2).length())
  color = (linen * (1 - 0.8 * eyelet))
    .mix(cloth.arrows(sash_red, vec2(at.x, inward - 3.2)), smoothstep(2, 2.2, inward))
    .mix(cloth.gingham(cloth_blue, vec2(at.x, inward - 4.3) * 1.3), smoothstep(4.2, 4.4, inward))
  color * (0.92 + 0.12 * noise(at * vec2(5, 0.8)) + 0.1 * noise(at * 0.12))
}

// It's snowing outside.
fn window(center: Vec2, time: F32) -> List<Shape> {
  var parts: List<Shape> = [
    slab(vec2(0, 0), vec2(10.4, 12.4), linen),
    slab(vec2(0, 0), vec2(9, 11), night).flat(),
    disc(vec2(3, -5.5), 5.5, snow).soft(0.2),
    disc(vec2(3, -5.5), 1.8, linen).flat(),
    slab(vec2(0, 8.8), vec2(9, 2.2), snow).flat(),
    limb(vec2(-3, 6), vec2(-3, 0.8), 1.7, 0.1, spruce).flat(),
    limb(vec2(2.8, 6.4), vec2(2.8, 2.6), 1.2, 0.1, spruce).flat(),
  ]

  for k in 0..30 {
    fallen = fract(random(k) + time * (0.05 + 0.05 * random(k + 30)))
    x = random(k + 60) * 15 - 7.5 + sin(time * 0.8 + F32(k))
    parts.push(disc(vec2(x, fallen * 20 - 10.5), 0.24, white).flat(0.9))
  }

  parts.push(rod(vec2(0, -11), vec2(0, 11), 0.4, linen).flat())
  parts.push(rod(vec2(-9, -1), vec2(9, -1), 0.4, linen).flat())
  for side in [F32(-1), 1] {
    parts.push(
      slab(vec2(side * 8.9, -3.6), vec2(2.3, 8.6), sash_red, flare: -1.3, tilt: side * -0.13)
        .printed(:gingham)
    )
    parts.push(slab(vec2(side * 9.8, 8.2), vec2(1.5, 3.6), sash_red, flare: 0.6).printed(:gingham))
    parts.push(oval(vec2(side * 9.9, 4.7), vec2(1.4, 0.6), sash_red))
  }

  parts.push(rod(vec2(-11.6, -12.4), vec2(11.6, -12.4), 0.6, walnut))
  parts.push(slab(vec2(0, 12.4), vec2(11.8, 0.8), linen))
  parts.map(part => part.posed(center, 0))
}

// Even the clock keeps her time: its pendulum swings there and back once to a bar.
fn clock(center: Vec2, bar: F32) -> List<Shape> {
  bob = vec2(0, 15).rotate(direction(sin(bar * 2 * F32(pi)) * 0.2))
  parts = [
    rod(vec2(0, 0), bob, 0.25, walnut).flat(),
    disc(bob, 1.9, brass),
    slab(vec2(0, -7), vec2(4.4, 1.6), walnut, flare: 3),
    slab(vec2(0, 0.3), vec2(5.8, 6.2), walnut * 1.5),
    disc(vec2(0, 0), 4.6, linen),
    limb(vec2(0, 0), vec2(-0.3, 2.2), 0.32, 0.15, black).flat(),
    limb(vec2(0, 0), vec2(2.7, -1.6), 0.28, 0.12, black).flat(),
  ]
  hours =
    List.filled_by(12, hour => disc(direction(F32(hour) * F32(pi) / 6) * 3.7, 0.25, walnut).flat())
  (parts + hours).map(part => part.posed(center, 0))
}
