// Finding things in the picture, touching them and reading their colors.
import math { tau }
import shading { Vec2, direction, mix, vec2 }
import test_tabs { BoundingBox, BrowserTab, TestColor, css }
import ../../layout { Layout, Place }

// These landmarks were read from the picture, and take nothing from the code that draws it. The
// first is in the pot's units, and the others are in the room's.
pub const flame_tip = vec2(0.052, 1.176)
pub const open_mouth = vec2(0, -22.3)
pub const raised_brow = vec2(24.6, 16.4)  // This is the cat's.
pub const her_shawl = vec2(-10, -19)
pub const her_foot = vec2(8, 24)

// Her spoons land on the first of these. A clack flashes at the second, and a heel at the third.
pub const on_knee = vec2(7, 1.8)
pub const by_knee = vec2(12.2, 2.6)
pub const by_heel = vec2(0, 26.6)

pub fn layout_of(tab: BrowserTab) -> Layout { layout_in(tab.bounding_box(css("canvas"))) }

fn layout_in(box: BoundingBox) -> Layout { Layout(vec2(F32(box.width), F32(box.height))) }

// The canvas's pixel for a point that's given in a place's own units.
fn pixel_in(box: BoundingBox, place: Place, point: Vec2) -> (F64, F64) {
  view = layout_in(box).view
  uv = (place.origin + point * place.scale - view.top_left) / view.size
  (F64(uv.x) * box.width, F64(uv.y) * box.height)
}

// The same point in the window's pixels.
pub fn in_window(tab: BrowserTab, place: Place, point: Vec2) -> (F64, F64) {
  box = tab.bounding_box(css("canvas"))
  (x, y) = pixel_in(box, place, point)
  (box.x + x, box.y + y)
}

pub fn touch_at(tab: BrowserTab, place: Place, point: Vec2) {
  (x, y) = pixel_in(tab.bounding_box(css("canvas")), place, point)
  tab.point_at(css("canvas"), x, y)
  tab.pointer_down()
  tab.pointer_up()
}

pub fn click_pot(tab: BrowserTab) { touch_at(tab, layout_of(tab).pot, vec2(0, 0)) }

pub fn colors_in(tab: BrowserTab, place: Place, points: [Vec2]) -> List<TestColor> {
  box = tab.bounding_box(css("canvas"))
  points.map(point => {
    (x, y) = pixel_in(box, place, point)
    tab.color_at(css("canvas"), x, y)
  })
}

pub fn color_in(tab: BrowserTab, place: Place, point: Vec2) -> TestColor {
  colors_in(tab, place, [point])[0]
}

// The colors along a line out from the middle, which is `turns` clockwise from the spot.
pub fn spoke(tab: BrowserTab, place: Place, turns: F32, from: F32, to: F32) -> List<TestColor> {
  colors_in(tab, place, List.filled_by(10, k => direction(turns * tau) * mix(from, to, F32(k) / 9)))
}

// Names what lies on each of some spokes that are spaced evenly round a soup, with a letter each.
// It looks at their outer part, since farther in the fringes of two petals touch.
pub fn petals(tab: BrowserTab, place: Place, count: Size) -> Text {
  letters = List.filled_by(count, k => {
    colors = spoke(tab, place, F32(k) / F32(count) + 0.004, 0.58, 0.76)
    if colors.count(is_herb) >= 4 { return "h" }
    if colors.count(is_carrot) >= 4 { return "c" }
    if colors.count(is_pea) >= 4 { "p" } else { "." }
  })

  letters.join("")
}

pub fn is_pea(color: TestColor) -> Bool { color.r > 200 and color.g > 150 and color.b < 140 }

pub fn is_carrot(color: TestColor) -> Bool { color.r > 180 and color.g < 135 and color.b < 70 }

pub fn is_herb(color: TestColor) -> Bool { color.g > color.r + 20 and color.g > color.b + 40 }

pub fn is_white(color: TestColor) -> Bool { color.r > 200 and color.g > 190 and color.b > 165 }

pub fn is_red(color: TestColor) -> Bool { color.r > 120 and color.g < 80 and color.b < 80 }

pub fn is_blue(color: TestColor) -> Bool { color.b > 140 and color.b > color.r + 40 }
