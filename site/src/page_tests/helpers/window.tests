// Fingers and boxes, in the window's pixels.
import test_tabs { BoundingBox, BrowserTab, css }

// Puts a finger on whatever is at a point of the window, and slides it down by `slide` pixels.
pub fn finger_at(tab: BrowserTab, at: (F64, F64), slide: F64 = 0.0) {
  page = css("html")
  tab.finger_down(page, at.0, at.1 + scrolled(tab))
  if slide != 0.0 { tab.finger_move(page, at.0, at.1 + scrolled(tab) + slide) }
  tab.finger_up()
}

// How many pixels of the page are above the window.
pub fn scrolled(tab: BrowserTab) -> F64 { 0.0 - tab.bounding_box(css("html")).y }

pub fn scroll_to_top(tab: BrowserTab) { tab.scroll_by(css(".controls"), 0.0, -1000.0) }

pub fn is_within(box: BoundingBox, width: Int, height: Int) -> Bool {
  box.x >= 0.0
    and box.y >= 0.0
    and box.x + box.width <= F64(width)
    and box.y + box.height <= F64(height)
}

// Each box is wholly in a window of this size, and overlaps neither another nor any of `others`.
pub fn expect_in_view_and_apart(
  boxes: [BoundingBox],
  width: Int,
  height: Int,
  others: [BoundingBox] = [],
) {
  for k, box in boxes {
    is_apart = not (others + boxes[..k]).any(other => other.overlaps(box))
    expect (box, is_within(box, width, height), is_apart) == (box, true, true)
  }
}
