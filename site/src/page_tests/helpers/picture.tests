// Finding things in the picture, touching them and reading their colors.
import math { tau }
import shading { Vec2, direction, mix, vec2 }
import test_tabs { BoundingBox, BrowserTab, TestColor, css }
import ../../layout { Layout, Place }

pub fn layout_of(tab: BrowserTab) -> Layout { layout_in(tab.bounding_box(css("canvas"))) }

fn layout_in(box: BoundingBox) -> Layout { Layout(vec2(F32(box.width), F32(box.height))) }

// The canvas's pixel for a point that's given in a place's own units.
fn pixel_in(box: BoundingBox, place: Place, point: Vec2) -> (F64, F64) {
  view = layout_in(box).view
  uv = (place.origin + point * place.scale - view.top_left) / view.size
  (F64(uv.x) * box.width, F64(uv.y) * box.height)
}

// The same point in the window's pixels.
pub fn in_window(tab: BrowserTab, place: Place, point: Vec2) -> (F64, F64) {
  box = tab.bounding_box(css("canvas"))
  (x, y) = pixel_in(box, place, point)
  (box.x + x, box.y + y)
}

pub fn touch_at(tab: BrowserTab, place: Place, point: Vec2) {
  (x, y) = pixel_in(tab.bounding_box(css("canvas")), place, point)
  tab.point_at(css("canvas"), x, y)
  tab.pointer_down()
  tab.pointer_up()
}

pub fn colors_in(tab: BrowserTab, place: Place, points: [Vec2]) -> List<TestColor> {
  box = tab.bounding_box(css("canvas"))
  points.map(point => {
    (x, y) = pixel_in(box, place, point)
    tab.color_at(css("canvas"), x, y)
  })
}

pub fn color_in(tab: BrowserTab, place: Place, point: Vec2) -> TestColor {
  colors_in(tab, place, [point])[0]
}

// The colors along a line out from the middle, which is `turns` clockwise from the spot.
pub fn spoke(tab: BrowserTab, place: Place, turns: F32, from: F32, to: F32) -> List<TestColor> {
  colors_in(tab, place, List.filled_by(10, k => direction(turns * tau) * mix(from, to, F32(k) / 9)))
}

pub fn is_pea(color: TestColor) -> Bool { color.r > 200 and color.g > 150 and color.b < 140 }

pub fn is_carrot(color: TestColor) -> Bool { color.r > 180 and color.g < 135 and color.b < 70 }

pub fn is_herb(color: TestColor) -> Bool { color.g > color.r + 20 and color.g > color.b + 40 }

pub fn is_white(color: TestColor) -> Bool { color.r > 200 and color.g > 190 and color.b > 165 }

pub fn is_red(color: TestColor) -> Bool { color.r > 120 and color.g < 80 and color.b < 80 }

pub fn is_blue(color: TestColor) -> Bool { color.b > 140 and color.b > color.r + 40 }
