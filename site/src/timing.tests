import test_tabs { BrowserTab, css, open_tab, wait }
import ./page_tests/helpers/panel {
  lining_up, make_my_pattern, my_pattern, shown, sitting_out, step_now,
}
import ./page_tests/helpers/tabs { open_unwatched }
import ./page_tests/helpers/window { expect_in_view_and_apart }

with test_tabs

test "the slider runs from 60 to 160, opens at 112, and shows its number" {
  set_time_limit(5m)
  tab = open_tab("/")
  expect tab.value("Tempo") == "112" and tab.is_visible("Tempo 112")
  expect tab.attribute("Tempo", "min") == "60" and tab.attribute("Tempo", "max") == "160"
  tab.type("Tempo", "97")
  expect tab.is_visible("Tempo 97")
}

test "the soup keeps pace with her at the slowest tempo and the fastest" {
  set_time_limit(40m)
  tab = open_unwatched()
  tab.type("Tempo", "60")
  tab.set_frame_rate(5)
  expect not tab.is_checked("Let her cook")
  for step in [5, 9, 13, 1] {
    expect tab.is_visible("1.000 turns to a bar") and tab.is_visible("A rosette of 8 petals!")
    wait(1s)
    expect step_now(tab) == "Heel on step {step}"
  }

  tab.type("Tempo", "160")
  tab.click("Half a turn to a bar")
  wait(25s)
  expect tab.is_visible(lining_up)
  wait(3s)
  expect tab.is_visible("A rosette of 16 petals!")
}

test "Next tune and the other controls keep the tempo, and her own cooking is at 112" {
  set_time_limit(5m)
  tab = open_tab("/")
  tab.type("Tempo", "75")
  tab.press("up")
  expect tab.value("Flame") == "121"
  for control in ["Seed 6", "Next tune", "Tap: Heel", "Roll on step 2", "Hush"] {
    tab.click(control)
    expect (control, tab.value("Tempo")) == (control, "75")
  }

  tab.click("Let her cook")
  expect tab.value("Tempo") == "112" and tab.is_visible("Tempo 112")
  expect tab.is_checked("Let her cook")
}

// The meter that shows as chosen, which has to be the one that the boxes are in.
fn meter(tab: BrowserTab) -> Int {
  boxes = tab.count(css("[data-part=roll] .step"))
  expect tab.texts(css(".segmented [aria-pressed=true]")) == ["{boxes}"]
  boxes
}

fn with_spoons(steps: Str) -> Text { my_pattern.replace("1 3 4 9 16", steps) }

test "the choice of meter shows the present one, and only another stops her cooking" {
  set_time_limit(5m)
  tab = open_tab("/")
  tab.click("16 steps")
  expect meter(tab) == 16 and tab.is_checked("Let her cook")
  tab.click("12 steps")
  expect meter(tab) == 12 and not tab.is_checked("Let her cook")
  expect tab.is_disabled("Take it back")  // Her tune wasn't mine to set aside.
  tab.click("16 steps")
  expect tab.is_visible("Le Reel de la soupe")
  for _ in 0..2 { tab.click("Next tune") }
  expect meter(tab) == 15
}

test "each new meter starts from the same original, which is set aside once" {
  set_time_limit(5m)
  tab = open_tab("/")
  make_my_pattern(tab)
  for (count, spoons) in [(12, "1 3 7 12"), (15, "1 3 4 9 15"), (16, "1 3 4 9 16")] {
    tab.click("{count} steps")
    expect meter(tab) == count and shown(tab) == with_spoons(spoons)
  }

  tab.click("12 steps")
  tab.click("15 steps")
  tab.click("Take it back")
  expect meter(tab) == 16 and shown(tab) == my_pattern
}

test "the original outlasts whatever leaves the rhythm alone" {
  set_time_limit(5m)
  tab = open_tab("/")
  make_my_pattern(tab)
  tab.click("12 steps")
  tab.type("Tempo", "90")
  for control in ["One turn to a bar", "Seed 6", "Ladle a bowl", "12 steps", "16 steps"] {
    tab.click(control)
  }

  expect shown(tab) == "Spoons 1 3 4 9 16, Heel 1, Roll; 1.000 turns to a bar; Seed 7"
}

test "once something else has changed the rhythm, even back again, a new meter starts afresh" {
  set_time_limit(5m)
  tab = open_tab("/")
  make_my_pattern(tab)
  tab.click("12 steps")
  for control in each(
    ["Roll on step 2", "Roll on step 2"],
    ["Tap: Roll", "Roll on step 1"],
    ["Hush", "Take it back"],
    ["Next tune", "Take it back"],
    ["Let her cook", "Take it back"],
  ) {
    tab.click(control)
  }

  tab.click("16 steps")
  expect shown(tab) == with_spoons("1 4 9 16")
  tab.click("Take it back")
  expect meter(tab) == 12 and shown(tab) == with_spoons("1 3 7 12")
}

test "on a phone the controls fit, and stay where they are through a lesson" {
  set_time_limit(5m)
  (width, height) = each((320, 640), (390, 780))
  tab = open_tab("/")
  tab.resize(width, height)
  controls = css(".timing button, .timing input, .tempo span, .pad")
  boxes = tab.bounding_boxes(controls)
  expect boxes.size == 9 and tab.bounding_box("Tempo").width >= 116.0
  expect_in_view_and_apart(boxes, width, height)

  tab.type("Tempo", "60")
  for key in ["t", "j", "t"] {
    tab.press(key)
    expect tab.bounding_boxes(controls) == boxes
    for part in ["html", ".verdict", ".teach"] { expect not tab.overflows_horizontally(css(part)) }
  }
}

test "her tune in a new meter is mine, and comes back whole as the original for the next" {
  set_time_limit(5m)
  tab = open_tab("/")
  tab.press("n")
  tab.click("12 steps")
  tab.press("2")
  jig = "Spoons 1 3 4 6 7 9 10 12, Heel 1 3 4 6 7 9 10 12, Roll; 1.000 turns to a bar; Seed 3"
  expect tab.is_visible("A tune of your own") and shown(tab) == jig
  tab.press("n")
  expect tab.is_visible("Le Reel de la soupe") and tab.is_visible("Seed 6")
  expect sitting_out(tab) == ""
  tab.press("z")
  expect meter(tab) == 12 and shown(tab) == jig
  tab.click("16 steps")
  expect shown(tab)
    == "Spoons 1 4 5 8 9 12 13 16, Heel 1 4 5 8 9 12 13 16, Roll; 1.000 turns to a bar; Seed 3"
}
