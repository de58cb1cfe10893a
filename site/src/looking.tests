// Helpers for the tests that look at the picture.
import math { tau }
import shading { Vec2, direction, mix, vec2 }
import test_tabs { BoundingBox, BrowserTab, TestColor, css, open_blank_tab, wait }
import ./layout { Layout, Place }

// Opens the page, and lets it draw its first frame, which is at the start of a phrase.
pub fn open_kitchen(width: Int = 950, height: Int = 676) -> BrowserTab {
  tab = open_blank_tab()
  tab.add_gpu()
  tab.resize(width, height)
  tab.visit("/")
  wait(17ms)
  tab
}

// Time passes in it, but nothing is drawn, which is much quicker.
pub fn open_unwatched() -> BrowserTab {
  tab = open_kitchen(500, 700)
  tab.set_gpu_drawing(false)
  tab
}

// The same with a touch screen.
pub fn open_phone(width: Int, height: Int) -> BrowserTab {
  tab = open_blank_tab()
  tab.add_gpu()
  tab.add_touch_screen()
  tab.resize(width, height)
  tab.visit("/")
  tab.set_gpu_drawing(false)
  wait(17ms)
  tab
}

// Lets time pass without drawing, which is slow here, and then draws the last frames.
pub fn skip(tab: BrowserTab, time: Duration) {
  tab.set_gpu_drawing(false)
  tab.set_frame_rate(5)
  wait(max(time - 300ms, 0s))
  tab.set_frame_rate(60)
  wait(min(time, 300ms) - 20ms)
  tab.set_gpu_drawing(true)
  wait(20ms)
}

// The steps that the page shows as played, in one part's line.
pub fn steps_of(tab: BrowserTab, part: Str) -> List<Int> {
  List.filled_by(16, k => k + 1).filter(number => tab.is_checked("{part} on step {number}"))
}

// The recipe that the page shows, as in "Spoons 1 4, Heel 1, Roll; 0.500 turns to a bar; Seed 6".
pub fn shown(tab: BrowserTab) -> Text {
  lines = [("clack", "Spoons"), ("heel", "Heel"), ("roll", "Roll")].map(((part, title)) => {
    var line: Text = title, number = 0, left = tab.count(css("[data-part={part}] .step:checked"))
    while left > 0 {
      number += 1
      if tab.is_checked("{title} on step {number}") {
        line += " {number}"
        left -= 1
      }
    }

    line
  })

  speed = tab.texts(css(".speed"))[0]
  "{lines.join(", ")}; {speed}; {tab.texts(css("button", showing: "Seed"))[0]}"
}

pub const switches = ["Spoons sit out", "Heel sits out", "Roll sits out"]

// The keys of the switches that are on, as in "13".
pub fn sitting_out(tab: BrowserTab) -> Text {
  [1, 2, 3].filter(key => tab.is_checked(switches[key - 1])).map(key => "{key}").join("")
}

// A pattern that each meter writes differently, as `shown` gives it.
pub const pattern_q = "Spoons 1 3 4 9 16, Heel 1, Roll; 0.500 turns to a bar; Seed 6"

pub fn make_q(tab: BrowserTab) {
  tab.click("Hush")
  for number in [1, 3, 4, 9, 16] { tab.click("Spoons on step {number}") }
  tab.click("Heel on step 1")
  tab.click("Half a turn to a bar")
}

pub fn layout_of(tab: BrowserTab) -> Layout { layout_in(tab.bounding_box(css("canvas"))) }

fn layout_in(box: BoundingBox) -> Layout { Layout(vec2(F32(box.width), F32(box.height))) }

// The canvas's pixel for a point that's given in a place's own units.
fn pixel_in(box: BoundingBox, place: Place, point: Vec2) -> (F64, F64) {
  view = layout_in(box).view
  uv = (place.origin + point * place.scale - view.top_left) / view.size
  (F64(uv.x) * box.width, F64(uv.y) * box.height)
}

// The same point in the window's pixels.
pub fn in_window(tab: BrowserTab, place: Place, point: Vec2) -> (F64, F64) {
  box = tab.bounding_box(css("canvas"))
  (x, y) = pixel_in(box, place, point)
  (box.x + x, box.y + y)
}

// Puts a finger on whatever is at a point of the window, and slides it down by `slide` pixels.
pub fn finger_at(tab: BrowserTab, at: (F64, F64), slide: F64 = 0.0) {
  page = css("html")
  tab.finger_down(page, at.0, at.1 + scrolled(tab))
  if slide != 0.0 { tab.finger_move(page, at.0, at.1 + scrolled(tab) + slide) }
  tab.finger_up()
}

// How many pixels of the page are above the window.
pub fn scrolled(tab: BrowserTab) -> F64 { 0.0 - tab.bounding_box(css("html")).y }

pub fn touch_at(tab: BrowserTab, place: Place, point: Vec2) {
  (x, y) = pixel_in(tab.bounding_box(css("canvas")), place, point)
  tab.point_at(css("canvas"), x, y)
  tab.pointer_down()
  tab.pointer_up()
}

pub fn colors_in(tab: BrowserTab, place: Place, points: [Vec2]) -> List<TestColor> {
  box = tab.bounding_box(css("canvas"))
  points.map(point => {
    (x, y) = pixel_in(box, place, point)
    tab.color_at(css("canvas"), x, y)
  })
}

pub fn color_in(tab: BrowserTab, place: Place, point: Vec2) -> TestColor {
  colors_in(tab, place, [point])[0]
}

// The colors along a line out from the middle, which is `turns` clockwise from the spot.
pub fn spoke(tab: BrowserTab, place: Place, turns: F32, from: F32, to: F32) -> List<TestColor> {
  colors_in(tab, place, List.filled_by(10, k => direction(turns * tau) * mix(from, to, F32(k) / 9)))
}

pub fn is_pea(color: TestColor) -> Bool { color.r > 200 and color.g > 150 and color.b < 140 }
pub fn is_carrot(color: TestColor) -> Bool { color.r > 180 and color.g < 135 and color.b < 70 }
pub fn is_herb(color: TestColor) -> Bool { color.g > color.r + 20 and color.g > color.b + 40 }
pub fn is_white(color: TestColor) -> Bool { color.r > 200 and color.g > 190 and color.b > 165 }
pub fn is_red(color: TestColor) -> Bool { color.r > 120 and color.g < 80 and color.b < 80 }
pub fn is_blue(color: TestColor) -> Bool { color.b > 140 and color.b > color.r + 40 }
