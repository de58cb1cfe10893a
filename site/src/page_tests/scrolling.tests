// Small windows, where a finger has to both play her and scroll the page.
import shading { vec2 }
import test_tabs { BrowserTab, css, wait }
import ./helpers/panel { make_my_pattern, my_pattern, shown, steps_of }
import ./helpers/picture { in_window, layout_of }
import ./helpers/tabs { open_phone }
import ./helpers/window { finger_at, is_within, scroll_to_top, scrolled }

with test_tabs

test "a drag from the pot is one clack, where the finger landed, and the page stays still" {
  set_time_limit(40m)
  (width, height) = each((844, 390), (320, 568))
  tab = open_phone(width, height)
  make_my_pattern(tab)
  scroll_to_top(tab)
  wait(536ms)  // This is a quarter of a bar.

  (x, y) = in_window(tab, layout_of(tab).pot, vec2(0, 0))
  tab.finger_down(css("canvas"), x, y)
  wait(268ms)
  tab.finger_move(css("canvas"), x, y - 100.0)
  tab.finger_up()
  expect scrolled(tab) == 0.0 and steps_of(tab, "Spoons") == [5]
  tab.click("Take it back")
  expect shown(tab) == my_pattern
}

// All that the page shows, and what it has set aside.
fn everything(tab: BrowserTab) -> (Text, Text?) { (tab.screen(), tab.stored(:local, "shelf")) }

test "wherever a drag begins, it never both scrolls the page and changes anything" {
  set_time_limit(40m)
  (width, height) = each((320, 480), (667, 280))
  tab = open_phone(width, height)
  tab.press("b")
  scroll_to_top(tab)

  var starts = List<(F64, F64)>()
  for x in 3..width by width / 7 {
    for y in 25..height by 50 { starts.push((F64(x), F64(y))) }
  }

  for box in tab.bounding_boxes(css("button, input:not(.step), .step.now")) {
    middle = (box.x + box.width / 2.0, box.y + box.height / 2.0)
    if middle.1 < F64(height) { starts.push(middle) }
  }

  var scrolls = 0, changes = 0
  for start in starts {
    tab.press("h")  // Any tap would now show.
    scroll_to_top(tab)
    before = everything(tab)
    finger_at(tab, start, slide: max(-24.0, 0.0 - start.1))  // It can't leave the screen.
    (has_scrolled, has_changed) = (scrolled(tab) > 0.0, everything(tab) != before)
    expect (start, has_scrolled and has_changed) == (start, false)
    if has_scrolled { scrolls += 1 }
    if has_changed { changes += 1 }
  }

  expect scrolls >= 10 and changes >= 10
}

// A browser hands such a touch to the button, but a busy one has begun to scroll by then.
test "a touch that lands beside a pad or Teach her, where the page can scroll, plays nothing" {
  set_time_limit(40m)
  tab = open_phone(320, 480)
  make_my_pattern(tab)
  scroll_to_top(tab)
  before = everything(tab)
  for box in tab.bounding_boxes(css(".pad, .teach")) {
    finger_at(tab, (box.x - 4.0, box.y + box.height / 2.0))
    expect everything(tab) == before
  }
}

test "however small the window, a finger can scroll to every control and back, and keep my pattern" {
  set_time_limit(40m)
  (width, height) = each((320, 480), (320, 200), (568, 240), (667, 280))
  tab = open_phone(width, height)
  make_my_pattern(tab)
  scroll_to_top(tab)
  controls = css(".controls button, .controls input")
  var unseen = List.filled_by(tab.count(controls), k => k)
  for is_going_back in [false, true] {
    loop {
      boxes = tab.bounding_boxes(controls)
      unseen.retain(k => not is_within(boxes[k], width, height))
      before = scrolled(tab)

      // A finger that overlaps the picture is handed to it, and so doesn't scroll.
      panel_top = max(tab.bounding_box(css(".controls")).y, 0.0) + 20.0
      (from, to) = if is_going_back {
        (panel_top, F64(height - 2))
      } else {
        (F64(height - 8), F64(height - 108))
      }

      finger_at(tab, (F64(width - 2), from), slide: to - from)
      if scrolled(tab) == before { break }
    }

    expect unseen.is_empty()
    tab.set_frame_rate(5)
    wait(5s)
  }

  expect scrolled(tab) == 0.0 and shown(tab) == my_pattern and tab.is_disabled("Take it back")
}
