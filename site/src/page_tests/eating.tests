// Eating a bowl on purpose and never by accident, and undoing that.
import shading { vec2 }
import test_tabs { BoundingBox, BrowserTab, css, open_tab, role, wait }
import ../recipe { Recipe }
import ../servings { bowl_count }
import ../tunes
import ./helpers/panel { make_my_pattern, my_pattern, press_all, shown, steps_of }
import ./helpers/picture { in_window, layout_of }
import ./helpers/saved_bowls { lay_table, saved_seeds }
import ./helpers/tabs { open_phone, open_unwatched }
import ./helpers/window { finger_at, scrolled }

with test_tabs

fn ladle_six(tab: BrowserTab) {
  for _ in 0..6 { tab.press("b") }
}

test "on a phone with six bowls, a finger on either shoe teaches her a heel" {
  set_time_limit(40m)
  (width, height) = each((390, 844), (360, 740), (320, 640), (844, 390))
  tab = open_phone(width, height)
  ladle_six(tab)
  tab.press("h")
  for shoe in [vec2(8, 24.5), vec2(-8, 24.5)] {
    finger_at(tab, in_window(tab, layout_of(tab).room, shoe))
    wait(1072ms)  // This is half a bar.
  }

  expect tab.count(css(".bowl")) == 6 and steps_of(tab, "Heel") == [1, 9]
}

test "in a short window, a click on the middle of a bowl has her cook it again" {
  set_time_limit(40m)
  (width, height) = each((800, 490), (683, 485), (768, 495))
  tab = open_unwatched(width, height)
  make_my_pattern(tab)
  tab.set_frame_rate(5)
  wait(30s)
  press_all(tab, ["b", "n"])

  (x, y) = in_window(tab, layout_of(tab).bowl(0), vec2(0, 0))
  tab.point_at(css("html"), x, y + scrolled(tab))
  tab.pointer_down()
  tab.pointer_up()
  expect tab.count(css(".bowl")) == 1 and shown(tab) == my_pattern
}

// How far a point is from the nearest part of a box.
fn distance(from: (F64, F64), box: BoundingBox) -> F64 {
  across = from.0 - from.0.clamp(box.x, box.x + box.width)
  down = from.1 - from.1.clamp(box.y, box.y + box.height)
  (across * across + down * down).sqrt()
}

// Her chair, her board and all of her lie between these, in the room's units.
const her_top_left = vec2(-23, -43)
const her_bottom_right = vec2(23, 30)

test "at any size, each Eat button is easy to hit, and clear of her, the pot and every bowl's middle" {
  set_time_limit(40m)
  tab = open_phone(390, 844)
  ladle_six(tab)
  for width in [320, 360, 480, 640, 700, 800, 1024, 1400] {
    for height in [240, 360, 480, 490, 568, 660, 740, 1000] {
      tab.resize(width, height)
      wait(34ms)
      (scene, picture) = (layout_of(tab), tab.bounding_box(css("canvas")))
      pixels = picture.width / F64(scene.view.size.x)
      (left, top) = in_window(tab, scene.room, her_top_left)
      (right, bottom) = in_window(tab, scene.room, her_bottom_right)
      her = BoundingBox { x: left, y: top, width: right - left, height: bottom - top }
      pot = in_window(tab, scene.pot, vec2(0, 0))
      (buttons, bowls) = (tab.bounding_boxes(css(".eat")), tab.bounding_boxes(css(".again")))

      // Beside the panel the picture can be too narrow for six buttons of 24 pixels.
      least_size = if picture.width >= 320.0 { 23.9 } else { 20.0 }
      expect buttons.size == 6
      for k, button in buttons {
        is_clear = not button.overlaps(her)
          and distance(pot, button) > F64(scene.pot.scale) * 1.1 * pixels
          and bowls.all(bowl => {
            middle = (bowl.x + bowl.width / 2.0, bowl.y + bowl.height / 2.0)
            distance(middle, button) > max(bowl.width / 5.0, 10.0)
          })

        is_easy = min(button.width, button.height) > least_size
          and button.y + button.height <= picture.y + picture.height
          and not buttons[..k].any(other => other.overlaps(button))
        expect (width, height, k, is_clear, is_easy) == (width, height, k, true, true)
      }
    }
  }
}

// A browser moves a finger to a button nearby, unless it knows that the picture wanted it.
test "a finger on the edge of her that's nearest the bowls plays her, and touches no bowl" {
  set_time_limit(40m)
  (width, height) = each((320, 480), (360, 740), (667, 375))
  tab = open_phone(width, height)
  ladle_six(tab)
  for x in -20..=20 by 8 {
    tab.press("h")
    finger_at(tab, in_window(tab, layout_of(tab).room, vec2(F32(x), her_bottom_right.y)))
    expect (x, tab.count(css(".bowl")), tab.count(css(".step:checked"))) == (x, 6, 1)
    expect tab.is_checked("Heel on step 1")
  }
}

test "a finger, the mouse or the keyboard eats just the bowl that's meant, and Undo puts it back" {
  set_time_limit(40m)
  eater = each("finger", "mouse", "keyboard")
  tab = match eater {
    "finger" => open_phone(390, 844)
    "mouse" => open_unwatched(800, 490)
    else => open_unwatched(1280, 720)
  }

  ladle_six(tab)
  make_my_pattern(tab)
  row = tab.stored(:local, "bowls")
  match eater {
    "finger" => tab.tap("Eat bowl 4")
    "mouse" => {
      tab.hover("Cook bowl 4 again")
      wait(500ms)
      expect not tab.bounding_box(role(:tooltip)).overlaps(tab.bounding_box("Eat bowl 4"))
      tab.click("Eat bowl 4")
    }
    else => {
      tab.press_in("Cook bowl 4 again", "tab")
      tab.press("enter")
    }
  }

  expect [1, 2, 3, 4, 5, 6].filter(number => not tab.is_visible("Cook bowl {number} again")) == [4]
  expect shown(tab) == my_pattern
  tab.click("Undo")
  expect tab.stored(:local, "bowls") == row
}

// Each serving has a seed of its own, by which it can be told from the others. One that's ladled
// from the opening pot has seed 6.
const first_seed = 20

fn open_full_table() -> BrowserTab {
  tab = open_tab("/")
  lay_table(tab, List.filled_by(bowl_count, number => {
    Recipe { ..tunes.all[0].recipe, seed: first_seed + number }
  }))

  tab
}

test "Undo puts a serving back in its own bowl" {
  tab = open_full_table()
  tab.click("Eat bowl 1")
  tab.click("Dismiss")
  tab.click("Eat bowl 4")
  tab.click("Undo")
  expect saved_seeds(tab) == [none, 21, 22, 23, 24, 25]
}

test "if the table has filled meanwhile, Undo waits for as long as it takes to make room" {
  tab = open_full_table()
  tab.click("Eat bowl 3")
  tab.click("Ladle a bowl")
  tab.click("Undo")
  wait(10m)
  expect tab.is_visible("Put bowl 3 back")
  tab.click("Eat bowl 5")
  tab.click("Put bowl 3 back")
  expect saved_seeds(tab) == [20, 21, 6, 23, 22, 25]
}

test "whatever another tab has ladled meanwhile, Undo loses no serving and moves no other" {
  set_time_limit(5m)
  (eaten, ladled) = (each(0, 3, 5), each(0..=3))
  (tab, other) = (open_full_table(), open_tab("/"))
  tab.click("Eat bowl 3")
  tab.click("Dismiss")
  tab.click("Eat bowl {eaten + 1}")
  for _ in 0..ladled { other.click("Ladle a bowl") }

  var expected = saved_seeds(tab)
  tab.click("Undo")
  if not expected.has(none) {
    tab.click("Put bowl {eaten + 1} back")  // There's still no room, so the offer has to stand.
    tab.click("Eat bowl 2")
    tab.click("Put bowl {eaten + 1} back")
    expected[1] = none
  }

  place = if expected[eaten] is none { eaten } else { expected.find(none) else panic("no room") }
  expected[place] = first_seed + eaten
  expect saved_seeds(tab) == expected
}
