// Small windows, where a finger has to both play her and scroll the page.
import shading { vec2 }
import test_tabs { BoundingBox, BrowserTab, css, wait }
import ./looking { in_window, layout_of, make_q, open_phone, pattern_q, scrolled, shown, steps_of }

with test_tabs

fn scroll_to_top(tab: BrowserTab) { tab.scroll_by(css(".controls"), 0.0, -1000.0) }

fn is_within(box: BoundingBox, width: Int, height: Int) -> Bool {
  box.x >= 0.0
    and box.y >= 0.0
    and box.x + box.width <= F64(width)
    and box.y + box.height <= F64(height)
}

test "a drag from the pot is one clack, where the finger landed, and the page stays still" {
  set_time_limit(40m)
  (width, height) = each((844, 390), (320, 568))
  tab = open_phone(width, height)
  make_q(tab)
  scroll_to_top(tab)
  wait(536ms)  // This is a quarter of a bar.

  (x, y) = in_window(tab, layout_of(tab).pot, vec2(0, 0))
  tab.finger_down(css("canvas"), x, y)
  wait(268ms)
  tab.finger_move(css("canvas"), x, y - 100.0)
  tab.finger_up()
  expect scrolled(tab) == 0.0 and steps_of(tab, "Spoons") == [5]
  tab.click("Take it back")
  expect shown(tab) == pattern_q
}

test "on a sideways phone, the picture and every control are in view, with nothing to scroll" {
  set_time_limit(40m)
  (width, height) = each((667, 375), (740, 360), (844, 390), (915, 412))
  tab = open_phone(width, height)
  for _ in 0..6 { tab.press("b") }
  make_q(tab)
  tab.scroll_by(css(".controls"), 1000.0, 1000.0)
  expect scrolled(tab) == 0.0 and not tab.overflows_horizontally(css("html"))

  (picture, panel) = (tab.bounding_box(css("canvas")), tab.bounding_box(css(".controls")))
  expect is_within(picture, width, height) and not picture.overlaps(panel)
  expect tab.count(css(".bowl")) == 6
  expect tab.bounding_boxes(css(".step")).all(box => box.width >= 11.0)
  boxes = tab.bounding_boxes(css("button, input"))
  for k, box in boxes {
    expect is_within(box, width, height) and not boxes[..k].any(other => other.overlaps(box))
  }
}
