// The prints of the kitchen's fabrics, in the room's units.
import shading { Rgb, Vec2, abs, cos, floor, fract, sin, smoothstep, srgb, vec2 }

pub type Print = plain | calico | gingham | knit | arrows | tabby

pub const linen = srgb(0xfaf1dc)
const sash_blue = srgb(0x27508c)
const sash_yellow = srgb(0xf2c23c)

pub fn color_at(print: Print, color: Rgb, at: Vec2) -> Rgb {
  match print {
    :plain => color
    :calico => color.mix(linen, sprigs(at * 0.48) * 0.85)
    :gingham => gingham(color, at * 2.4)
    :knit => color * (0.9 + 0.2 * sin(at.x * 7 + zigzag(at.y * 0.9) * 5))
    :arrows => arrows(color, at)
    :tabby => color * (1 - 0.45 * smoothstep(0.2, 0.7, sin(at.x * 2.9 + sin(at.y * 1.1))))
  }
}

// Rows of small flowers, about 1.0 apart. It's 1.0 on a flower and 0.0 between them.
pub fn sprigs(at: Vec2) -> F32 {
  cell = vec2(at.x + floor(at.y) * 0.5, at.y).map(fract) - 0.5
  smoothstep(0.03, -0.03, cell.length() - 0.15 - 0.05 * cos(cell.y.atan2(cell.x + 0.0001) * 5))
}

pub fn gingham(color: Rgb, at: Vec2) -> Rgb {
  (warp, weft) = (smoothstep(-0.15, 0.15, sin(at.x)), smoothstep(-0.15, 0.15, sin(at.y)))
  linen.mix(color, max(warp, weft) * 0.62 + warp * weft * 0.38)
}

// The chevrons of a ceinture fléchée, the finger-woven sash of Quebec.
pub fn arrows(color: Rgb, at: Vec2) -> Rgb {
  wave = sin((at.x + abs(at.y) * 1.3) * 2)
  sash_blue
    .mix(linen, smoothstep(-0.8, -0.6, wave))
    .mix(color, smoothstep(-0.4, -0.1, wave))
    .mix(sash_yellow, smoothstep(0.85, 0.95, wave))
}

fn zigzag(x: F32) -> F32 { abs(fract(x) - 0.5) * 2 }
