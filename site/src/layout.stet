// Where things go in the picture. The stove and the room stand side by side in a wide window, and
// one above the other in a tall one.
import shading { Camera2d, Vec2, clamp, mix, vec2 }
import ./servings { BowlNumber, bowl_count }

// Each thing is drawn in units of its own. A Place says where their origin is, and how big they
// are.
pub data Place { origin: Vec2, scale: F32 }

pub fn Place.inward(self, point: Vec2) -> Vec2 { (point - @origin) / @scale }

pub fn Place.toward(self, other: Place, progress: F32) -> Place {
  Place { origin: @origin.mix(other.origin, progress), scale: mix(@scale, other.scale, progress) }
}

// The stove covers all that's above and to the left of `stove_corner`. The room's origin is the
// seat of her chair, and the row of bowls is centered below that.
pub data Layout { view: Camera2d, pot: Place, stove_corner: Vec2, room: Place, row_width: F32 }

// `aspect` is the picture's width over its height.
pub fn Layout.new(aspect: F32) -> Layout {
  pot = Place { origin: vec2(50, 50), scale: 40.5 }
  if aspect >= 1.05 {
    row_width = clamp(aspect * 100 - 104, 87, 106)
    room = Place { origin: vec2(102.5 + row_width / 2, 46), scale: 1 }
    view = fit(vec2(103 + row_width, 100), aspect)
    Layout { view, pot, stove_corner: vec2(102, 9999), room, row_width }
  } else {
    room = Place { origin: vec2(50, 135), scale: 0.72 }
    view = fit(vec2(100, 174), aspect)
    Layout { view, pot, stove_corner: vec2(9999, 101), room, row_width: min(view.size.x - 4, 120) }
  }
}

// The smallest view of this shape that has the whole stage in its middle.
fn fit(stage: Vec2, aspect: F32) -> Camera2d {
  size = vec2(aspect, 1) * max(stage.y, stage.x / aspect)
  Camera2d { top_left: (stage - size) / 2, size }
}

// The camera for drawing a thing in its own units.
pub fn Layout.camera(self, place: Place) -> Camera2d {
  Camera2d { top_left: place.inward(@view.top_left), size: @view.size / place.scale }
}

pub fn Layout.bowl(self, number: BowlNumber) -> Place {
  spacing = @row_width / bowl_count
  offset = vec2((F32(number) + 0.5) * spacing - @row_width / 2, 45 * @room.scale)
  Place { origin: @room.origin + offset, scale: min(spacing * 0.385, 6.7 * @room.scale) }
}

// Where a bowl is held for a closer look.
pub fn Layout.held_up(self, bowl: Place) -> Place {
  Place { origin: bowl.origin.mix(@room.origin, 0.33), scale: bowl.scale * 2.6 }
}
