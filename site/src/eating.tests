// Eating a bowl on purpose, and never by accident.
import shading { vec2 }
import test_tabs { BrowserTab, css, wait }
import ./looking {
  finger_at, in_window, layout_of, make_q, open_kitchen, open_phone, pattern_q, scrolled, shown,
  steps_of,
}

with test_tabs

fn ladle_six(tab: BrowserTab) {
  for _ in 0..6 { tab.press("b") }
}

test "on a phone with six bowls, a finger on either shoe teaches her a heel" {
  set_time_limit(40m)
  (width, height) = each((390, 844), (360, 740), (320, 640), (844, 390))
  tab = open_phone(width, height)
  ladle_six(tab)
  tab.press("h")
  for shoe in [vec2(8, 24.5), vec2(-8, 24.5)] {
    finger_at(tab, in_window(tab, layout_of(tab).room, shoe))
    wait(1072ms)  // This is half a bar.
  }

  expect tab.count(css(".bowl")) == 6 and steps_of(tab, "Heel") == [1, 9]
}

test "in a short window, a click on the middle of a bowl has her cook it again" {
  set_time_limit(40m)
  (width, height) = each((800, 490), (683, 485), (768, 495))
  tab = open_kitchen(width, height)
  tab.set_gpu_drawing(false)
  make_q(tab)
  tab.set_frame_rate(5)
  wait(30s)
  for key in ["b", "n"] { tab.press(key) }

  (x, y) = in_window(tab, layout_of(tab).bowl(0), vec2(0, 0))
  tab.point_at(css("html"), x, y + scrolled(tab))
  tab.pointer_down()
  tab.pointer_up()
  expect tab.count(css(".bowl")) == 1 and shown(tab) == pattern_q
}
