// The stove, its ring of flame and the pot, from straight above. All are in the soup's units.
import gpu
import graphics { RenderPass }
import math { tau }
import shading {
  Quad, Rgb, Rgba, Vec2, abs, black, cos, direction, exp, floor, fract, noise, saturate, sin,
  smoothstep, srgb, vec2, white,
}
import ./layout { Edge }
import ./recipe { Flame, highest_flame }

const iron = srgb(0x23262e)
const nickel = srgb(0xc9c3b4)
const red_enamel = srgb(0xb92a22)
const cream_enamel = srgb(0xf6ecd2)
const flame_blue = srgb(0x2f6bff)
const flame_core = srgb(0xa8f0ff)
const flame_tip = srgb(0xffa53a)

// This is to the outside of its wall.
pub const pot_radius: F32 = 1.1

const jet_count: F32 = 72
const toward_light = vec2(-0.6, -0.8)

// Draws what's under the soup. The stove covers the picture as far as its `edge`.
pub fn draw_top(edit pass: RenderPass, edge: Edge, flame: Flame, time: F32) {
  heat = F32(flame) / F32(highest_flame)
  pass.fill_with_alpha(:alpha, pixel => {
    at = pixel.position_2d()
    beyond = (at - edge.point).dot(edge.outward)
    if beyond > 0 { return black.with_alpha(0.55 * exp(-beyond * 16)) }

    trim = nickel * (0.15 + 0.85 * saturate(sin(-beyond * 85)))
    (iron_at(at) + fire_at(at, heat, time)).mix(trim, smoothstep(-0.04, -0.036, beyond)).opaque()
  })
}

// The iron is cast with a pattern of rings and scallops around the burner.
fn iron_at(at: Vec2) -> Rgb {
  (radius, outward) = (at.length(), at.normalize_or_zero())
  scallop = 1.44 + 0.05 * abs(sin(at.y.atan2(at.x) * 18))
  relief = ridge(radius - 1.33) + ridge(radius - 1.37) + ridge(radius - scallop)
  grain = noise(at * 130) * 0.25 + noise(at * 3) * 0.4
  shadow = smoothstep(1.05, 1.3, (at + toward_light * 0.07).length())
  iron * (
    (0.75 + grain + relief * outward.dot(toward_light) * 1.6 - abs(relief) * 0.4)
      * (0.3 + 0.7 * shadow)
  )
}

// The slope of a raised line, at this distance from its crest.
fn ridge(distance: F32) -> F32 { distance * 110 * exp(-(distance * 110).powi(2)) }

fn fire_at(at: Vec2, heat: F32, time: F32) -> Rgb {
  out = max(at.length() - pot_radius, 0)
  around = (at.y.atan2(at.x) / tau + 0.5) * jet_count
  reach = (0.015 + 0.15 * heat) * (0.72 + 0.45 * noise(vec2(floor(around) * 3.7, time * 7)))
  (along, across) = (out / reach, abs(fract(around) - 0.5) * 2)
  tongue = smoothstep(1.05, 0.7, along + across * across * 0.85)
  core = smoothstep(0.55, 0.3, along + across * across * 0.9)
  color = flame_blue.mix(flame_core, core).mix(flame_tip, smoothstep(0.06, 0.13, out))
  color * (0.7 * tongue) + flame_blue * (0.14 * heat * exp(-out * 9))
}

// Draws the pot's wall and its handles, over the edge of the soup.
pub fn draw_pot(edit pass: RenderPass, pixel_size: F32) {
  pass.draw_quads(
    gpu.Buffer.of([pixel_size]),
    :alpha,
    _ => Quad.square(Vec2.zero(), 1.25),
    (pixel, blur) => pot_at(pixel.position_2d(), blur),
  )
}

fn pot_at(at: Vec2, blur: F32) -> Rgba {
  radius = at.length()
  facing = at.normalize_or_zero().dot(toward_light)
  lining = cream_enamel * (0.42 - 0.22 * facing + 0.4 * smoothstep(1, 1.06, radius))
  lip = cream_enamel * (0.95 + 0.1 * facing * sin((radius - 1.06) * 120))
  glint = white * (0.35 * saturate(facing).powi(30) * smoothstep(0.012, 0, abs(radius - 1.085)))
  wall = lining
    .mix(lip, smoothstep(-blur, blur, radius - 1.048))
    .mix(red_enamel * (0.85 + 0.3 * facing) + glint, smoothstep(-blur, blur, radius - 1.07))

  shadow_on_soup =
    (lining * 0.03).with_alpha(0.5 * smoothstep(0.97, 1.07, (at + toward_light * 0.05).length()))
  shadow_on_soup
    .mix(wall.opaque(), smoothstep(-blur, blur, radius - 1))
    .mix(handle_at(at, blur), smoothstep(-blur, blur, radius - pot_radius))
}

fn handle_at(at: Vec2, blur: F32) -> Rgba {
  off_middle = distance_to_handle(at)
  facing = (distance_to_handle(at + toward_light * 0.02) - off_middle) / 0.02
  shade = (0.4 + 0.6 * smoothstep(1.08, 1.16, at.length()))
    * (0.5 + 0.4 * cos(min(off_middle, 0.04) * 35) + 0.25 * facing)
  (red_enamel * shade).with_alpha(smoothstep(blur, -blur, off_middle - 0.036))
}

// The handles are two rounded loops, which point into the corners where there's room for them.
fn distance_to_handle(at: Vec2) -> F32 {
  turned = at.rotate(direction(tau / 8)).abs()
  abs((turned - vec2(1.16, 0.1)).max(Vec2.zero()).length() - 0.13)
}
