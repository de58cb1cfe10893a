// Everything fits on a phone, upright or sideways.
import test_tabs { css, open_tab }
import ./helpers/panel { make_my_pattern }
import ./helpers/picture { color_in, her_shawl, is_red, layout_of, petals }
import ./helpers/tabs { open_kitchen, open_phone }
import ./helpers/window { expect_in_view_and_apart, scrolled }

with test_tabs

test "on a phone, the pot is above her and the controls fit" {
  set_time_limit(40m)
  tab = open_kitchen(390, 780)
  scene = layout_of(tab)
  expect scene.pot.origin.y < scene.room.origin.y and petals(tab, scene.pot, 8) == "chchchch"
  expect is_red(color_in(tab, scene.room, her_shawl))
  expect tab.has_text(css(".scene p"), "Tap her a pattern,")
  expect not tab.overflows_horizontally(css("html"))
}

test "on a phone the controls fit, and stay where they are through a lesson" {
  set_time_limit(5m)
  (width, height) = each((320, 640), (390, 780))
  tab = open_tab("/")
  tab.resize(width, height)
  controls = css(".timing button, .timing input, .tempo span, .pad")
  boxes = tab.bounding_boxes(controls)
  expect boxes.size == 9 and tab.bounding_box("Tempo").width >= 116.0
  expect_in_view_and_apart(boxes, width, height)

  tab.type("Tempo", "60")
  for key in ["t", "j", "t"] {
    tab.press(key)
    expect tab.bounding_boxes(controls) == boxes
    for part in ["html", ".verdict", ".teach"] { expect not tab.overflows_horizontally(css(part)) }
  }
}

test "on a phone the switches are in view, and overlap no other control" {
  set_time_limit(5m)
  (width, height) = each((320, 640), (390, 844))
  tab = open_tab("/")
  tab.resize(width, height)
  for meter in ["16 steps", "12 steps"] {
    tab.click(meter)
    others = tab.bounding_boxes(css("button, input:not(.sit-out input), .her-turn"))
    boxes = tab.bounding_boxes(css(".sit-out"))
    expect boxes.size == 3 and not tab.overflows_horizontally(css("html"))
    expect boxes.all(box => box.width >= 24.0 and box.height >= 24.0)
    expect_in_view_and_apart(boxes, width, height, others: others)
  }
}

test "on a phone, the button fits beside the name of every tune, and stays where it is" {
  set_time_limit(5m)
  width = each(320, 390)
  tab = open_tab("/")
  tab.resize(width, 780)
  make_my_pattern(tab)
  button = tab.bounding_box("Take it back")
  for _ in 0..7 {
    tab.click("Next tune")
    expect tab.bounding_box("Take it back") == button
    expect_in_view_and_apart([button], width, 780, others: [tab.bounding_box(css("h1"))])
    expect not tab.overflows_horizontally(css("html"))
  }
}

test "on a sideways phone, the picture and every control are in view, with nothing to scroll" {
  set_time_limit(40m)
  (width, height) = each((667, 375), (740, 360), (844, 390), (915, 412))
  tab = open_phone(width, height)
  for _ in 0..6 { tab.press("b") }
  make_my_pattern(tab)
  tab.scroll_by(css(".controls"), 1000.0, 1000.0)
  expect scrolled(tab) == 0.0 and not tab.overflows_horizontally(css("html"))

  (picture, panel) = (tab.bounding_box(css("canvas")), tab.bounding_box(css(".controls")))
  expect_in_view_and_apart([picture], width, height, others: [panel])
  expect tab.count(css(".bowl")) == 6
  expect tab.bounding_boxes(css(".step")).all(box => box.width >= 11.0)
  expect_in_view_and_apart(tab.bounding_boxes(css("button, input")), width, height)
}
