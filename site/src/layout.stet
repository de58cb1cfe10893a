// Where things go in the picture. The stove and the room stand side by side in a wide window, and
// one above the other in a tall one.
import shading { Camera2d, Vec2, clamp, mix, vec2 }
import ./servings { BowlNumber, bowl_count }

// Each thing is drawn in units of its own. A Place says where their origin is, and how big they
// are.
pub data Place { origin: Vec2, scale: F32 }

pub fn Place.inward(self, point: Vec2) -> Vec2 { (point - @origin) / @scale }

pub fn Place.toward(self, other: Place, progress: F32) -> Place {
  Place { origin: @origin.mix(other.origin, progress), scale: mix(@scale, other.scale, progress) }
}

// A straight edge through `point`. `outward` is one unit long, and points across it.
pub data Edge { point: Vec2, outward: Vec2 }

// The room's origin is the seat of her chair, and the row of bowls is centered below that.
pub data Layout {
  view: Camera2d,
  pot: Place,
  stove_edge: Edge,
  room: Place,
  row: BowlRow,
  eat_buttons: EatButtons,
}

// `size` is the picture's, in CSS pixels.
pub fn Layout.new(size: Vec2) -> Layout {
  whole = Stage.filling(size)
  (stage, eat_buttons) = if whole.has_large_bowls() {
    (whole, EatButtons.on_rims(whole))
  } else {
    above_strip = Stage.filling(size - vec2(0, strip_height))
    (above_strip, EatButtons.on_strip(above_strip))
  }

  Layout {
    view: Camera2d { top_left: stage.top_left, size: size * stage.pixel },
    pot,
    stove_edge: stage.stove_edge,
    room: stage.room,
    row: stage.row,
    eat_buttons,
  }
}

// The camera for drawing a thing in its own units.
pub fn Layout.camera(self, place: Place) -> Camera2d {
  Camera2d { top_left: place.inward(@view.top_left), size: @view.size / place.scale }
}

// ## The stage

// These are in the stage's units. The pot is in the middle of a square at its top left.
const square: F32 = 100
const pot = Place { origin: vec2(square / 2, square / 2), scale: 40.5 }

// A picture is wide if its width is at least this many times its height.
const wide_aspect: F32 = 1.05

// The stove and the room, in the middle of a picture whose corner is at `top_left`. `pixel` is the
// size of a CSS pixel.
data Stage { top_left: Vec2, pixel: F32, stove_edge: Edge, room: Place, row: BowlRow }

fn Stage.filling(size: Vec2) -> Stage {
  aspect = size.x / max(size.y, 1)
  if aspect >= wide_aspect { side_by_side(aspect, size.x) } else { stove_on_top(aspect, size.x) }
}

// The room is as wide as its row of bowls, which takes up the width that the stove leaves.
fn side_by_side(aspect: F32, pixels_across: F32) -> Stage {
  stove_width = square + 2
  (narrowest_row, widest_row, row_margin) = (F32(87), F32(106), F32(0.5))
  seat_y: F32 = 46

  row_width = clamp(aspect * square - (stove_width + 4 * row_margin), narrowest_row, widest_row)
  view = fit(vec2(stove_width + 2 * row_margin + row_width, square), aspect)
  room = Place { origin: vec2(stove_width + row_margin + row_width / 2, seat_y), scale: 1 }
  Stage {
    top_left: view.top_left,
    pixel: view.size.x / pixels_across,
    stove_edge: Edge { point: vec2(stove_width, 0), outward: vec2(1, 0) },
    room,
    row: BowlRow(row_width, room),
  }
}

// The room is drawn smaller, and its row of bowls spreads across the picture.
fn stove_on_top(aspect: F32, pixels_across: F32) -> Stage {
  (stove_height, stage_height) = (square + 1, F32(174))
  (widest_row, row_margin) = (F32(120), F32(2))
  (seat_y, room_scale) = (F32(135), F32(0.72))

  view = fit(vec2(square, stage_height), aspect)
  room = Place { origin: vec2(square / 2, seat_y), scale: room_scale }
  Stage {
    top_left: view.top_left,
    pixel: view.size.x / pixels_across,
    stove_edge: Edge { point: vec2(0, stove_height), outward: vec2(0, 1) },
    room,
    row: BowlRow(min(view.size.x - 2 * row_margin, widest_row), room),
  }
}

// The smallest view of this shape that has the whole stage in its middle.
fn fit(stage: Vec2, aspect: F32) -> Camera2d {
  size = vec2(aspect, 1) * max(stage.y, stage.x / aspect)
  Camera2d { top_left: (stage - size) / 2, size }
}

// ## The bowls

// A bowl's radius, in the units of its soup.
pub const bowl_rim: F32 = 1.2

// These two are in the room's units.
const row_below_seat: F32 = 45
const largest_soup: F32 = 6.7

// A soup's radius is at most this share of its place in the row, so that no two bowls touch.
const soup_share: F32 = 0.385

// `scale` is the radius of each bowl's soup.
pub data BowlRow { width: F32, scale: F32 }

fn BowlRow.new(width: F32, room: Place) -> BowlRow {
  BowlRow { width, scale: min(width / bowl_count * soup_share, largest_soup * room.scale) }
}

fn BowlRow.spacing(self) -> F32 { @width / bowl_count }

fn BowlRow.rim(self) -> F32 { @scale * bowl_rim }

pub fn Layout.bowl(self, number: BowlNumber) -> Place {
  across = (F32(number) + 0.5) * @row.spacing() - @row.width / 2
  Place { origin: @room.origin + vec2(across, row_below_seat * @room.scale), scale: @row.scale }
}

// Where a bowl is held for a closer look.
pub fn Layout.held_up(self, bowl: Place) -> Place {
  Place { origin: bowl.origin.mix(@room.origin, 0.33), scale: bowl.scale * 2.6 }
}

// ## The buttons that eat them

// These are in CSS pixels. Only a large bowl has room for its button on its rim. Smaller ones have
// theirs beneath them, on a strip of tablecloth that's added below the stage.
const large_bowl_width: F32 = 64
const width_on_rim: F32 = 24
const width_on_strip: F32 = 28
const gap_below_bowl: F32 = 2
const strip_height = 32

// Each is `offset` from the middle of its bowl, and takes up so many CSS pixels `beneath` it.
pub data EatButtons { offset: Vec2, radius: F32, beneath: Size, are_on_rims: Bool }

fn Stage.has_large_bowls(self) -> Bool { @row.rim() * 2 / @pixel >= large_bowl_width }

// Each is in the bottom right corner of a square that's a little larger than its bowl.
fn EatButtons.on_rims(stage: Stage) -> EatButtons {
  (radius, corner) = (width_on_rim * stage.pixel / 2, stage.row.rim() * 1.04)
  EatButtons { offset: vec2(1, 1) * (corner - radius), radius, beneath: 0, are_on_rims: true }
}

// In a narrow picture they shrink, to leave a hair between them.
fn EatButtons.on_strip(stage: Stage) -> EatButtons {
  radius = min(width_on_strip * stage.pixel, stage.row.spacing() * 0.99) / 2
  offset = vec2(0, stage.row.rim() + gap_below_bowl * stage.pixel + radius)
  EatButtons { offset, radius, beneath: strip_height, are_on_rims: false }
}

// The button's radius is 1.0 here.
pub fn Layout.eat_button(self, number: BowlNumber) -> Place {
  Place { origin: @bowl(number).origin + @eat_buttons.offset, scale: @eat_buttons.radius }
}

// ## For the page's elements

// The middle and the width of a round element, as percentages of the one that it's in.
pub data Percentages { left: F32, top: F32, width: F32 }

pub fn Layout.bowl_in_picture(self, number: BowlNumber) -> Percentages {
  middle = (@bowl(number).origin - @view.top_left) / @view.size * 100
  Percentages { left: middle.x, top: middle.y, width: @row.rim() * 2 / @view.size.x * 100 }
}

pub fn Layout.eat_button_in_bowl(self, number: BowlNumber) -> Percentages {
  (button, bowl_width) = (@eat_button(number), @row.rim() * 2)
  offset = (button.origin - @bowl(number).origin) / bowl_width * 100
  Percentages {
    left: 50 + offset.x,
    top: 50 + offset.y,
    width: button.scale * 2 / bowl_width * 100,
  }
}
