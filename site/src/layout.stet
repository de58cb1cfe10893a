// Where things go in the picture. The stove and the room stand side by side in a wide window, and
// one above the other in a tall one.
import shading { Camera2d, Vec2, clamp, mix, vec2 }
import ./servings { BowlNumber, bowl_count }

// Each thing is drawn in units of its own. A Place says where their origin is, and how big they
// are.
pub data Place { origin: Vec2, scale: F32 }

pub fn Place.inward(self, point: Vec2) -> Vec2 { (point - @origin) / @scale }

pub fn Place.toward(self, other: Place, progress: F32) -> Place {
  Place { origin: @origin.mix(other.origin, progress), scale: mix(@scale, other.scale, progress) }
}

// A bowl's radius, in the units of its soup.
pub const bowl_rim: F32 = 1.2

// These are in CSS pixels. Only a large bowl has room on its rim for the button that eats it.
// Smaller ones have theirs beneath them, on a strip of tablecloth that's added to the stage.
const large_bowl_width: F32 = 64
const button_on_rim: F32 = 24
const button_beneath: F32 = 28
pub const strip_height = 32

// The stove covers all that's above and to the left of `stove_corner`. The room's origin is the
// seat of her chair, and the row of bowls is centered below that. `pixel` is a CSS pixel's size.
pub data Layout {
  view: Camera2d,
  pot: Place,
  stove_corner: Vec2,
  room: Place,
  row_width: F32,
  pixel: F32,
  has_strip: Bool,
}

// `size` is the picture's, in CSS pixels.
pub fn Layout.new(size: Vec2) -> Layout {
  whole = arrange(size, has_strip: false)
  bowl_width = whole.bowl(0).scale * bowl_rim * 2 / whole.pixel
  if bowl_width >= large_bowl_width { whole } else { arrange(size, has_strip: true) }
}

fn arrange(size: Vec2, has_strip: Bool) -> Layout {
  aspect = size.x / max(size.y - (if has_strip { F32(strip_height) } else { 0 }), 1)
  is_wide = aspect >= 1.05
  wide_row = clamp(aspect * 100 - 104, 87, 106)
  stage = fit(if is_wide { vec2(103 + wide_row, 100) } else { vec2(100, 174) }, aspect)
  pixel = stage.size.x / size.x
  (stove_corner, room, row_width) = if is_wide {
    (vec2(102, 9999), Place { origin: vec2(102.5 + wide_row / 2, 46), scale: 1 }, wide_row)
  } else {
    (vec2(9999, 101), Place { origin: vec2(50, 135), scale: 0.72 }, min(stage.size.x - 4, 120))
  }

  view = Camera2d { top_left: stage.top_left, size: size * pixel }
  pot = Place { origin: vec2(50, 50), scale: 40.5 }
  Layout { view, pot, stove_corner, room, row_width, pixel, has_strip }
}

// The smallest view of this shape that has the whole stage in its middle.
fn fit(stage: Vec2, aspect: F32) -> Camera2d {
  size = vec2(aspect, 1) * max(stage.y, stage.x / aspect)
  Camera2d { top_left: (stage - size) / 2, size }
}

// The camera for drawing a thing in its own units.
pub fn Layout.camera(self, place: Place) -> Camera2d {
  Camera2d { top_left: place.inward(@view.top_left), size: @view.size / place.scale }
}

pub fn Layout.bowl(self, number: BowlNumber) -> Place {
  spacing = @row_width / bowl_count
  offset = vec2((F32(number) + 0.5) * spacing - @row_width / 2, 45 * @room.scale)
  Place { origin: @room.origin + offset, scale: min(spacing * 0.385, 6.7 * @room.scale) }
}

// The button that eats a bowl, whose radius is 1.0 here.
pub fn Layout.eat_button(self, number: BowlNumber) -> Place {
  bowl = @bowl(number)
  rim = bowl.scale * bowl_rim
  if @has_strip {
    radius = min(button_beneath * @pixel, @row_width / bowl_count * 0.99) / 2
    Place { origin: bowl.origin + vec2(0, rim + 2 * @pixel + radius), scale: radius }
  } else {
    radius = button_on_rim * @pixel / 2
    Place { origin: bowl.origin + vec2(1, 1) * (rim * 1.04 - radius), scale: radius }
  }
}

// Where a bowl is held for a closer look.
pub fn Layout.held_up(self, bowl: Place) -> Place {
  Place { origin: bowl.origin.mix(@room.origin, 0.33), scale: bowl.scale * 2.6 }
}
