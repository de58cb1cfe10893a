// How the soup looks. It's drawn in the current's units, so it fills a circle of radius 1.0.
import gpu
import graphics { Fragment, RenderPass }
import math { tau }
import shading {
  Quad, Rgb, Rgba, Vec2, direction, fract, mix, noise, saturate, smoothstep, srgb, vec2, white,
}
import ./puffs { Ingredient }
import ./specks { Speck }

const deep_broth = srgb(0x452206)
const shallow_broth = srgb(0x9c6a14)
const froth = srgb(0xe3c46e)

// A speck's color lies between `dark` and `light`. `size` is half its length and half its width.
pub data Look { dark: Rgb, light: Rgb, size: Vec2 }

const pea = Look { dark: srgb(0xf0a30c), light: srgb(0xfff07a), size: vec2(0.0075, 0.0075) }
const carrot = Look { dark: srgb(0xe8480c), light: srgb(0xff8324), size: vec2(0.0072, 0.0062) }
const herb = Look { dark: srgb(0x1c7c34), light: srgb(0xa6e05a), size: vec2(0.011, 0.004) }
const barley = Look { dark: srgb(0xf0dfc0), light: srgb(0xfffdf4), size: vec2(0.0095, 0.007) }

pub table look_of(ingredient: Ingredient) -> Look {
  :pea    => pea
  :carrot => carrot
  :herb   => herb
  :barley => barley
}

// `turns` is how far the broth has gone round.
pub fn draw(edit pass: RenderPass, all: gpu.Buffer<Speck>, turns: F32) {
  pass.draw_quads(
    gpu.Buffer.of([direction(-turns * tau)]),
    :alpha,
    _ => Quad.square(Vec2.zero(), 1.04),
    (pixel, unturn) => broth_at(pixel.position_2d().rotate(unturn)),
  )
  draw_each(edit pass, all, speck => patch_below(speck))
  draw_each(edit pass, all, speck => patch_on_top(speck))
}

fn broth_at(at: Vec2) -> Rgba? {
  radius = at.length()
  if radius > 1.04 { return none }

  wound = at.rotate(direction(radius * 7))
  streaks = noise(wound * 3.5) * 0.65 + noise(wound * 11) * 0.35
  color = deep_broth.mix(shallow_broth, saturate(radius.powi(3) * 0.7 + streaks * 0.3))
  color.mix(froth, 0.8 * smoothstep(0.955, 1.03, radius + noise(at * 22) * 0.045 - 0.02)).opaque()
}

// `softness` is how much of a patch is its blurred edge, and `relief` how much it stands out.
data Paint { color: Rgba, softness: F32, relief: F32 = 0, squareness: F32 = 0 }
data Patch { quad: Quad, paint: Paint }

// Below the surface, a sunken speck shows dimly, and some of the lifted ones stain the broth.
fn patch_below(speck: Speck) -> Patch? {
  if speck.at.length() > 1 or (speck.is_lifted and fract(speck.luck * 61) > 0.12) { return none }

  (color, bulk) = (look_of(speck.ingredient).dark, speck.luck.powi(12))
  (radius, alpha) = if speck.is_lifted {
    (0.015 + 0.045 * speck.at.length(), F32(0.06))
  } else {
    (0.0035 + 0.006 * bulk, 0.24 + 0.25 * bulk)
  }

  paint = Paint {
    color: color.with_alpha(alpha * speck.height),
    softness: if speck.is_lifted { 1 } else { 0.6 },
  }

  Patch { quad: Quad.square(speck.at, radius), paint }
}

fn patch_on_top(speck: Speck) -> Patch? {
  if not speck.is_lifted { return none }

  look = look_of(speck.ingredient)
  size = look.size * (mix(0.7, 1.2, speck.luck) * mix(0.5, 1.15, speck.at.length()) * speck.height)
  along = speck.at.normalize_or_zero().rotate(direction(speck.luck * 90))
  color = look.light.mix(look.dark, speck.edge * 0.7 + fract(speck.luck * 17) * 0.3)
  paint = Paint {
    color: (color * (1 + speck.freshness * 0.5)).opaque(),
    softness: 0.3,
    relief: 1,
    squareness: if speck.ingredient == :carrot { 1 } else { 0 },
  }

  Patch {
    quad: Quad { center: speck.at, across: along * size.x, down: along.perpendicular() * size.y },
    paint,
  }
}

// Each speck is one triangle of a single long draw, which is many times quicker than a quad each on
// a GPU that's slow to start an instance.
inline fn draw_each(
  edit pass: RenderPass,
  all: gpu.Buffer<Speck>,
  patch_of: pure fn(Speck) -> Patch?,
) {
  camera = pass.camera
  pass.draw(
    :triangles,
    3 * puffs.speck_count,
    1,
    :alpha,
    (number, _) => {
      Patch { quad, paint } = try patch_of(try all.items().get(Int(u32.wrap(number) / 3)))
      corner = corner_around_circle(u32.wrap(number) % 3)
      offset = quad.across * corner.x + quad.down * corner.y

      // The light comes from the top left, whichever way a speck has turned.
      facing = offset.dot(vec2(-0.6, -0.8)) / (quad.across.length() + 1e-6)
      (camera.project(quad.center + offset), (corner, facing, paint))
    },
    (_, (corner, facing, paint), _) => paint.color_at(corner, facing),
  )
}

table corner_around_circle(number: u32) -> Vec2 {
  0    => vec2(0, -2)
  1    => vec2(1.74, 1)
  else => vec2(-1.74, 1)
}

fn Paint.color_at(self, offset: Vec2, facing: F32) -> Rgba {
  distance = mix(offset.length(), offset.max_abs_component(), @squareness * 0.8)
  lit = @color.rgb() * (1 + @relief * (0.15 * facing - 0.4 * smoothstep(0, -0.9, facing)))
  lit.with_alpha(@color.a * smoothstep(1, 1 - @softness, distance))
}
