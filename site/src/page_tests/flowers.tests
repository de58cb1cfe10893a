// Flowers grow in the pot, and the page, her singing and the cat announce them.
import shading { vec2 }
import test_tabs { open_tab, wait }
import ./helpers/panel { lining_up, resting, step_now, steps_of }
import ./helpers/picture {
  color_in, flame_tip, her_foot, is_blue, is_pea, is_white, layout_of, open_mouth, petals,
  raised_brow, spoke, touch_at,
}
import ./helpers/tabs { open_kitchen, open_unwatched, skip }

with test_tabs

test "the page opens on a rosette of her first tune, which turns once to a bar" {
  set_time_limit(40m)
  tab = open_kitchen()
  expect petals(tab, layout_of(tab).pot, 16) == "c.h.c.h.c.h.c.h."
  expect spoke(tab, layout_of(tab).pot, 0.04, 0.5, 0.7).count(is_pea) >= 5
  expect step_now(tab) == "Heel on step 1"
  skip(tab, 134ms)  // This is a sixteenth of a bar.
  expect step_now(tab) == "Heel on step 2"
  expect petals(tab, layout_of(tab).pot, 16) == ".c.h.c.h.c.h.c.h"
}

test "her ornaments leave barley between the petals" {
  set_time_limit(40m)
  tab = open_kitchen()
  expect spoke(tab, layout_of(tab).pot, 0.195, 0.78, 0.9).count(is_white) >= 2
}

test "at half the flame, the fire shrinks and the petals double" {
  set_time_limit(40m)
  tab = open_kitchen()
  tab.click("Half a turn to a bar")
  expect tab.is_visible("0.500 turns to a bar") and tab.is_visible(lining_up)

  skip(tab, 42_857ms)  // This is twenty bars.
  expect tab.is_visible("A rosette of 16 petals!")
  expect petals(tab, layout_of(tab).pot, 32) == "c.h.".repeat(8)
  expect not is_blue(color_in(tab, layout_of(tab).pot, flame_tip))
}

test "when she's hushed the soup clears, and a pattern tapped on her then grows its own flower" {
  set_time_limit(40m)
  tab = open_kitchen()
  tab.click("Hush")
  expect tab.is_visible(resting)
  skip(tab, 25_714ms)  // This is twelve bars.
  expect petals(tab, layout_of(tab).pot, 8) == "........"

  // This far in, the broth is smooth and has no bubbles, so any grain is the sunken specks.
  broth = spoke(tab, layout_of(tab).pot, 0.3, 0.7, 0.78)
  expect List.filled_by(9, k => (broth[k + 1].r - broth[k].r).abs()).sum() > 40

  (lap, open_hand) = (vec2(0, 0), vec2(13, -15))
  for point in [lap, her_foot, open_hand] {
    touch_at(tab, layout_of(tab).room, point)
    skip(tab, 536ms)  // This is a quarter of a bar.
  }

  expect ["Spoons", "Heel", "Roll"].map(part => steps_of(tab, part)) == [[1], [5], [9]]
  skip(tab, 26_250ms)
  expect petals(tab, layout_of(tab).pot, 8) == "p...h.c."
    and tab.is_visible("A rosette of 3 petals!")
}

test "she sings and the cat looks up, but only while the pot is in flower" {
  set_time_limit(40m)
  tab = open_kitchen()
  room = layout_of(tab).room
  expect color_in(tab, room, open_mouth).g < 80 and color_in(tab, room, raised_brow).r > 210
  tab.type("Flame", "111")
  skip(tab, 1071ms)  // This is half a bar, after which she sits as she did before.
  expect color_in(tab, room, open_mouth).g > 140 and color_in(tab, room, raised_brow).r < 195
}

test "the announcement, her singing and the cat all wait for new petals to grow" {
  set_time_limit(40m)
  tab = open_kitchen()
  room = layout_of(tab).room
  for number in [2, 4, 6, 8] { tab.click("Heel on step {number}") }
  expect tab.is_visible(lining_up)
  skip(tab, 17s)
  expect tab.is_visible(lining_up)
  expect color_in(tab, room, open_mouth).g > 140 and color_in(tab, room, raised_brow).r < 195
  skip(tab, 3s)
  expect tab.is_visible("A rosette of 12 petals!")
  expect color_in(tab, room, open_mouth).g < 80 and color_in(tab, room, raised_brow).r > 210
}

test "a tune that begins on nearly bare broth isn't announced until it has filled the pot" {
  set_time_limit(40m)
  tab = open_kitchen(500, 500)
  tab.click("Hush")
  skip(tab, 22s)
  tab.click("Next tune")
  expect tab.is_visible(lining_up)
  skip(tab, 17s)
  expect tab.is_visible(lining_up)
  skip(tab, 3s)
  expect tab.is_visible("A rosette of 8 petals!")
}

test "the rosette comes back when a step is unticked in time, and outlasts a new seed" {
  tab = open_tab("/")
  tab.click("Heel on step 10")
  expect tab.is_visible(lining_up)
  tab.click("Heel on step 10")
  expect tab.is_visible("A rosette of 8 petals!")
  tab.click("Seed 6")
  expect tab.is_visible("A rosette of 8 petals!")
}

// After 80 seconds of her own cooking, she's in another meter and at another flame.
test "the first rosette in README.md grows as it says, whatever she was cooking" {
  set_time_limit(40m)
  tab = open_unwatched()
  tab.set_frame_rate(4)
  wait(each(0s, 80s))
  for control in ["Hush", "16 steps", "One turn to a bar"] { tab.click(control) }
  expect tab.is_visible(resting) and tab.is_visible("1.000 turns to a bar")
  for number in [1, 5, 9, 13] { tab.click("Spoons on step {number}") }
  for number in [3, 11] { tab.click("Heel on step {number}") }
  expect tab.is_visible(lining_up)
  wait(20s)
  expect tab.is_visible("A rosette of 6 petals!")
  tab.click("Half a turn to a bar")
  wait(40s)
  expect tab.is_visible("A rosette of 12 petals!")
}
