// What passes over the soup and leaves no mark: the ripple from each beat, bubbles and steam.
import gpu
import graphics { RenderPass }
import math { tau }
import shading {
  Quad, Rgb, Rgba, Vec2, abs, direction, floor, fract, noise, random, smoothstep, sqrt, srgb, vec2,
  white,
}
import ./current { in_turns, spot }
import ./puffs { lifted_by }
import ./recipe { highest_flame }
import ./soup { look_of }
import ./specks { Soup }

const ripple_ticks = 44
const bubble_skin = srgb(0xffe9a8)
const steam_color = srgb(0xfff6e8)

// A bubble is a ring with a glint in it.
data Ring { center: Vec2, radius: F32, width: F32, color: Rgba, glint: F32 = 0 }

pub fn draw_ripples(edit pass: RenderPass, soup: Soup, time: F32) {
  pass.draw_quads(
    gpu.Buffer.of(bubbles(soup, time) + ripples(soup)),
    :alpha,
    ring => Quad.square(ring.center, ring.radius + ring.width),
    (pixel, ring) => ring.color_at(pixel.position_2d()),
  )
}

fn ripples(soup: Soup) -> List<Ring> {
  soup.marks.filter(mark => mark.age < ripple_ticks).map(mark => {
    progress = (F32(mark.age) + soup.spare) / ripple_ticks
    Ring {
      center: spot,
      radius: 0.02 + sqrt(progress) * (0.06 + F32(mark.beat.swing) * 0.003),
      width: 0.009,
      color: look_of(lifted_by(mark.beat.voice)).light.with_alpha((1 - progress).powi(2) * 0.9),
    }
  })
}

// A higher flame makes more bubbles. Each rides round near the wall, swells and bursts.
fn bubbles(soup: Soup, time: F32) -> List<Ring> {
  List.filled_by(soup.flame / 2, k => {
    lives = time * (0.5 + random(k) * 0.6) + random(k + 500)
    (life, luck) = (fract(lives), lives.to_int_clamped(0, 1_000_000) * 300 + k * 3)
    (swelling, bursting) = (smoothstep(0, 0.8, life), smoothstep(0.82, 1, life))
    Ring {
      center: direction((random(luck) + soup.turns()) * tau)
        * (0.98 - 0.16 * random(luck + 1).powi(2)),
      radius: (0.007 + 0.018 * random(luck + 2).powi(3)) * (0.2 + swelling + bursting),
      width: 0.004,
      color: bubble_skin.with_alpha(0.5 * swelling * (1 - bursting)),
      glint: if bursting > 0 { 0 } else { 1.8 },
    }
  })
}

fn Ring.color_at(self, at: Vec2) -> Rgba? {
  if at.length() > 1.02 { return none }

  line = smoothstep(@width, 0, abs((at - @center).length() - @radius))
  shine = @glint * smoothstep(0.4, 0.1, ((at - @center) / @radius + vec2(0.3, 0.4)).length())
  @color.rgb().with_alpha(@color.a * max(line, shine))
}

// The steam curls off the rim and toward her. It keeps clear of the middle, to show the flower.
pub fn draw_steam(edit pass: RenderPass, soup: Soup, time: F32) {
  pass.draw_quads(
    gpu.Buffer.of([F32(soup.flame) / F32(highest_flame)]),
    :alpha,
    _ => Quad.square(vec2(0.25, -0.15), 1.6),
    (pixel, heat) => {
      at = pixel.position_2d()
      reach =
        smoothstep(0.6, 1.1, at.length()) * smoothstep(1.6, 0.9, (at - vec2(0.25, -0.15)).length())
      if reach == 0 { return none }
      steam_color.with_alpha(wisps(at, time) * reach * (0.05 + 0.2 * heat))
    },
  )
}

fn wisps(at: Vec2, time: F32) -> F32 {
  drifted = at - vec2(0.1, -0.12) * time
  eddy = vec2(noise(drifted * 2.2 + time * 0.1), noise(drifted * 2.2 + 17 - time * 0.13))
  strand = 1 - abs(noise(drifted * 1.9 + eddy * 1.7) * 2 - 1)
  (strand.powi(7) * 0.7 + strand * strand * 0.3) * smoothstep(0.4, 0.85, noise(drifted * 1.3 + 40))
}
