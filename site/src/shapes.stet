// The painted cut-outs that she and her furniture are made of. Later ones cover earlier ones.
import gpu
import graphics { RenderPass }
import shading { Quad, Rgb, Rgba, Vec2, abs, direction, mix, noise, saturate, smoothstep, vec2 }
import ./cloth { Print }

// An inked shape is shaded and outlined, a flat one is neither, and a soft one fades to its edge.
pub type Finish = inked | flat | soft

pub type Form = oval | limb | slab | arc

// A shape's own x runs along `axis`. What `size` and `extra` mean depends on the form, so use the
// functions below to make one.
pub data Shape {
  form: Form,
  center: Vec2,
  axis: Vec2,
  size: Vec2,
  extra: F32 = 0,
  color: Rgb,
  alpha: F32 = 1,
  print: Print = :plain,
  finish: Finish = :inked,
}

pub fn oval(center: Vec2, radii: Vec2, color: Rgb, tilt: F32 = 0) -> Shape {
  Shape { form: :oval, center, axis: direction(tilt), size: radii, color }
}

pub fn disc(center: Vec2, radius: F32, color: Rgb) -> Shape {
  oval(center, vec2(radius, radius), color)
}

// A line with round ends, whose radius changes evenly along it.
pub fn limb(from: Vec2, to: Vec2, from_radius: F32, to_radius: F32, color: Rgb) -> Shape {
  axis = (to - from).normalize() else vec2(1, 0)
  size = vec2(max((to - from).length() / 2, 0.001), from_radius)
  Shape { form: :limb, center: from.mix(to, 0.5), axis, size, extra: to_radius, color }
}

pub fn rod(from: Vec2, to: Vec2, radius: F32, color: Rgb) -> Shape {
  limb(from, to, radius, radius, color)
}

// A rounded box, whose bottom reaches `flare` farther to each side than its middle does.
pub fn slab(center: Vec2, half_size: Vec2, color: Rgb, flare: F32 = 0, tilt: F32 = 0) -> Shape {
  Shape { form: :slab, center, axis: direction(tilt), size: half_size, extra: flare, color }
}

// Part of a circle. Its middle is at `center + bulge`, and it runs `sweep` radians to each side.
pub fn arc(center: Vec2, bulge: Vec2, sweep: F32, half_width: F32, color: Rgb) -> Shape {
  size = vec2(bulge.length(), half_width)
  Shape { form: :arc, center, axis: bulge.normalize_or_zero(), size, extra: sweep, color }.flat()
}

pub fn Shape.flat(self, alpha: F32 = 1) -> Shape { Shape { ..self, finish: :flat, alpha } }
pub fn Shape.soft(self, alpha: F32) -> Shape { Shape { ..self, finish: :soft, alpha } }
pub fn Shape.printed(self, print: Print) -> Shape { Shape { ..self, print } }

// The shape, turned about the origin and then moved.
pub fn Shape.posed(self, offset: Vec2, angle: F32) -> Shape {
  turn = direction(angle)
  Shape { ..self, center: offset + @center.rotate(turn), axis: @axis.rotate(turn) }
}

pub fn draw(edit pass: RenderPass, shapes: [Shape]) {
  pass.draw_quads(
    gpu.Buffer.of(shapes),
    :alpha,
    shape => shape.quad(),
    (pixel, shape) => {
      blur = pixel.width_of(here => here.position_2d().x) * 0.7
      shape.color_at(pixel.position_2d(), blur)
    },
  )
}

fn Shape.quad(self) -> Quad {
  reach = match @form {
    :oval => @size
    :limb => vec2(@size.x, 0) + max(@size.y, @extra)
    :slab => @size + vec2(abs(@extra), 0)
    :arc => vec2(1, 1) * (@size.x + @size.y)
  }

  Quad {
    center: @center,
    across: @axis * (reach.x + 0.4),
    down: @axis.perpendicular() * (reach.y + 0.4),
  }
}

fn Shape.color_at(self, at: Vec2, blur: F32) -> Rgba? {
  outside = @distance_to(at)
  if outside > blur { return none }
  if @finish == :soft {
    return @color.with_alpha(@alpha * smoothstep(0, -min(@size.x, @size.y), outside))
  }

  var paint = cloth.color_at(@print, @color, @local(at))
  if @finish == :inked {
    // If a step away from the light leads out of the shape, this part is on its shaded side.
    step = min(min(@size.x, @size.y) * 0.6, 2.4)
    shade = smoothstep(-step, step * 0.6, @distance_to(at + vec2(0.6, 0.8) * step))
    ink = (@color * @color + @color) * 0.1 + 0.012
    paint = (paint * (1.02 - 0.36 * shade - 0.07 * noise(@local(at) * 2.5))).mix(
      ink,
      smoothstep(-blur, blur, outside + 0.2),
    )
  }

  paint.with_alpha(@alpha * smoothstep(blur, -blur, outside))
}

fn Shape.local(self, at: Vec2) -> Vec2 { (at - @center).rotate(vec2(@axis.x, -@axis.y)) }

// Roughly how far a point is from the outline. It's negative inside.
pub fn Shape.distance_to(self, at: Vec2) -> F32 {
  p = @local(at)
  match @form {
    :oval => {
      scaled = (p.abs() + 0.0001) / @size
      (scaled.length() - 1) * scaled.length() / (scaled / @size).length()
    }
    :limb => {
      along = saturate(p.x / @size.x * 0.5 + 0.5)
      (p - vec2((along * 2 - 1) * @size.x, 0)).length() - mix(@size.y, @extra, along)
    }
    :slab => {
      rounding = min(@size.x, @size.y) * 0.25
      corner = p.abs() - @size - vec2(@extra * p.y / @size.y, 0) + rounding
      corner.max(Vec2.zero()).length() + min(max(corner.x, corner.y), 0) - rounding
    }
    :arc => {
      angle = min(abs(p.y).atan2(p.x + 0.0001), @extra)
      (vec2(p.x, abs(p.y)) - direction(angle) * @size.x).length() - @size.y
    }
  }
}
