// Sitting out, on the page.
import test_tabs { css, open_tab }
import ./page_tests/helpers/window { expect_in_view_and_apart }

with test_tabs

test "on a phone the switches are in view, and overlap no other control" {
  set_time_limit(5m)
  (width, height) = each((320, 640), (390, 844))
  tab = open_tab("/")
  tab.resize(width, height)
  for meter in ["16 steps", "12 steps"] {
    tab.click(meter)
    others = tab.bounding_boxes(css("button, input:not(.sit-out input), .her-turn"))
    boxes = tab.bounding_boxes(css(".sit-out"))
    expect boxes.size == 3 and not tab.overflows_horizontally(css("html"))
    expect boxes.all(box => box.width >= 24.0 and box.height >= 24.0)
    expect_in_view_and_apart(boxes, width, height, others: others)
  }
}
