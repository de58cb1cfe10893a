// Fingers and boxes, in the window's pixels.
import test_tabs { BrowserTab, css }

// Puts a finger on whatever is at a point of the window, and slides it down by `slide` pixels.
pub fn finger_at(tab: BrowserTab, at: (F64, F64), slide: F64 = 0.0) {
  page = css("html")
  tab.finger_down(page, at.0, at.1 + scrolled(tab))
  if slide != 0.0 { tab.finger_move(page, at.0, at.1 + scrolled(tab) + slide) }
  tab.finger_up()
}

// How many pixels of the page are above the window.
pub fn scrolled(tab: BrowserTab) -> F64 { 0.0 - tab.bounding_box(css("html")).y }
