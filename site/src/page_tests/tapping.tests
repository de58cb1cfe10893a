// What counts as a tap, and from when.
import shading { vec2 }
import test_tabs { BrowserTab, css, open_tab, wait }
import ./helpers/panel { reel, shown, steps_of }
import ./helpers/picture { click_pot, her_foot, in_window, layout_of, touch_at }
import ./helpers/tabs { open_phone, open_unwatched }
import ./helpers/window { finger_at }

with test_tabs

test "a pad or a key teaches her one part, and a box changes one step" {
  tab = open_tab("/")
  expect steps_of(tab, "Heel") == [1, 5, 9, 13] and steps_of(tab, "Roll") == [3, 7, 11, 15]
  tab.click("Tap: Roll")
  expect steps_of(tab, "Heel") == [1, 5, 9, 13] and steps_of(tab, "Roll") == [1]
  tab.press("f")
  tab.click("Heel on step 4")
  expect steps_of(tab, "Heel") == [1, 4] and tab.is_visible("A tune of your own")
  tab.press("down")
  expect tab.value("Flame") == "119"
}

type Tapper = key | pad | pot

test "a tap counts from when it was made, and not from the latest frame" {
  set_time_limit(40m)
  tapper = each(Tapper.key, Tapper.pad, Tapper.pot)
  tab = open_unwatched(500, 500)
  tab.set_frame_rate(5)
  tab.click("Hush")

  // A wait would end with a frame of its own, so the GPU is taken away until after the tap.
  tab.lose_gpu()
  wait(120ms)
  match tapper {
    :key => tab.press("j")
    :pad => tab.click("Tap: Spoons")
    :pot => click_pot(tab)
  }

  expect tab.attribute(css("[data-part=clack] .now"), "aria-label") == "Spoons on step 1"
  expect steps_of(tab, "Spoons") == [2]
}

test "Space or Enter on a pad teaches the step where it landed, however long it's held" {
  set_time_limit(40m)
  key = each("space", "enter")
  tab = open_unwatched()
  tab.set_frame_rate(10)
  for part in ["Spoons", "Heel", "Roll"] {
    tab.click("Hush")
    tab.focus("Tap: {part}")
    wait(536ms)  // This is a quarter of a bar.
    tab.key_down(key)
    wait(110ms)
    tab.key_up(key)
    wait(426ms)
    tab.key_down(key)
    for _ in 0..4 {
      wait(175ms)
      tab.key_repeat(key)
    }

    tab.key_up(key)
    expect (part, steps_of(tab, part)) == (part, [5, 9])
    wait(371ms)  // This ends the bar.
  }
}

type Press = key(Text) | pointer | finger

// `target` has the focus for a key, and `at` is a point of it for the pointer or a finger.
fn Press.land(self, tab: BrowserTab, target: Str, at: (F64, F64)) {
  match self {
    :key(key) => {
      tab.focus(target)
      tab.key_down(key)
    }
    :pointer => {
      tab.point_at(target, at.0, at.1)
      tab.pointer_down()
    }
    :finger => tab.finger_down(target, at.0, at.1)
  }
}

fn Press.lift(self, tab: BrowserTab) {
  match self {
    :key(key) => tab.key_up(key)
    :pointer => tab.pointer_up()
    :finger => tab.finger_up()
  }
}

test "every way of tapping counts as it lands, and holding it or letting go adds nothing" {
  set_time_limit(40m)
  tab = open_unwatched()
  tab.set_frame_rate(10)
  pad = "Tap: Heel"
  on_pad = (10.0, 10.0)
  on_shoe = in_window(tab, layout_of(tab).room, her_foot)
  ways: List<(Press, Text, (F64, F64))> = [
    (:key("f"), pad, on_pad),
    (:key("space"), pad, on_pad),
    (:key("enter"), pad, on_pad),
    (:pointer, pad, on_pad),
    (:finger, pad, on_pad),
    (:pointer, css("canvas"), on_shoe),
    (:finger, css("canvas"), on_shoe),
  ]

  for k, (press, target, at) in ways {
    tab.press("h")
    press.land(tab, target, at)
    expect (press, steps_of(tab, "Heel")) == (press, [2 * k + 1])
    wait(268ms)  // This is two steps.
    if press is :key(key) { tab.key_repeat(key) }
    press.lift(tab)
    expect (press, steps_of(tab, "Heel")) == (press, [2 * k + 1])
  }
}

test "a click on the scenery, or a right-click on what plays her, does nothing" {
  set_time_limit(40m)
  tab = open_unwatched(1280, 720)
  scene = layout_of(tab)
  (clock, night_window, cat) = (vec2(-31, -32), vec2(31, -27), vec2(29.5, 21))
  for point in [clock, night_window, cat] { touch_at(tab, scene.room, point) }
  touch_at(tab, scene.bowl(2), vec2(0, 0))
  touch_at(tab, scene.pot, vec2(1.15, 1.15))  // This is the stove's corner.

  (x, y) = in_window(tab, scene.pot, vec2(0, 0))
  tab.point_at(css("canvas"), x, y)
  for target in [css("canvas"), "Tap: Spoons", "Teach her"] { tab.right_click(target) }

  expect shown(tab) == reel
  expect tab.is_visible("Le Reel de la soupe") and tab.is_checked("Let her cook")
  expect tab.is_visible("Teach her")
}

// It comes with no key or pointer press, and so has a count of 0.
fn click_as_screen_reader(tab: BrowserTab, target: Str) {
  tab.fire_event(target, "click", detail: "0")
}

test "a screen reader's click taps a pad, and presses Teach her" {
  set_time_limit(40m)
  tab = open_unwatched()
  tab.click("Hush")
  wait(536ms)  // This is a quarter of a bar.
  click_as_screen_reader(tab, "Tap: Heel")
  expect shown(tab) == "Spoons, Heel 5, Roll; 1.000 turns to a bar; Seed 6"
  click_as_screen_reader(tab, "Teach her")
  expect tab.is_visible("That’s my bar") and tab.count(css(".step:checked")) == 0
}

test "a finger that misses a pad or Teach her by two pixels still presses it" {
  set_time_limit(40m)
  tab = open_phone(390, 844)
  tab.click("Hush")
  (pad, teach) = (tab.bounding_box("Tap: Roll"), tab.bounding_box("Teach her"))
  finger_at(tab, (pad.x - 2.0, pad.y + pad.height / 2.0))
  expect shown(tab) == "Spoons, Heel, Roll 1; 1.000 turns to a bar; Seed 6"
  finger_at(tab, (teach.x - 2.0, teach.y + teach.height / 2.0))
  expect tab.is_visible("That’s my bar")
}
