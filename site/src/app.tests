import shading { vec2 }
import test_tabs { css, open_tab, role, wait }
import ./current
import ./page_tests/helpers/listener { Listener, sounds_so_far }
import ./page_tests/helpers/panel { lining_up, press_all, resting, step_now, steps_of }
import ./page_tests/helpers/picture {
  by_heel, by_knee, color_in, colors_in, flame_tip, her_foot, her_shawl, is_blue, is_carrot,
  is_herb, is_pea, is_red, is_white, layout_of, on_knee, open_mouth, petals, raised_brow, spoke,
  touch_at,
}
import ./page_tests/helpers/tabs { open_kitchen, open_unwatched, skip }
import ./sounds { Sound }
import ./speaker { Loudspeaker }

with test_tabs

test "a browser with no GPU is told what's missing" {
  expect open_tab("/").is_visible("This page needs WebGPU.")
}

test "the page opens on a rosette of her first tune, which turns once to a bar" {
  set_time_limit(40m)
  tab = open_kitchen()
  expect petals(tab, layout_of(tab).pot, 16) == "c.h.c.h.c.h.c.h."
  expect spoke(tab, layout_of(tab).pot, 0.04, 0.5, 0.7).count(is_pea) >= 5
  expect step_now(tab) == "Heel on step 1"
  skip(tab, 134ms)  // This is a sixteenth of a bar.
  expect step_now(tab) == "Heel on step 2"
  expect petals(tab, layout_of(tab).pot, 16) == ".c.h.c.h.c.h.c.h"
}

test "her ornaments leave barley between the petals" {
  set_time_limit(40m)
  tab = open_kitchen()
  expect spoke(tab, layout_of(tab).pot, 0.195, 0.78, 0.9).count(is_white) >= 2
}

test "the soup is in an enamel pot, on a ring of flame" {
  set_time_limit(40m)
  tab = open_kitchen()
  pot = layout_of(tab).pot
  expect is_white(color_in(tab, pot, vec2(0, 1.058))) and is_red(color_in(tab, pot, vec2(0, 1.085)))
  expect is_blue(color_in(tab, pot, flame_tip))
}

test "the flower is still there after the GPU is lost" {
  set_time_limit(40m)
  tab = open_kitchen()
  tab.lose_gpu(missing_for: 1s)
  skip(tab, 3s)
  seen = petals(tab, layout_of(tab).pot, 15)
  expect seen.has('c') and seen.has('h')
}

test "beside the stove are a window on the night and a table with a checked cloth" {
  set_time_limit(40m)
  tab = open_kitchen()
  room = layout_of(tab).room
  sky = color_in(tab, room, vec2(28, -31))
  expect sky.b > sky.r + 30 and sky.g < 90

  checks = colors_in(tab, room, [vec2(1.2, 37.5), vec2(3.6, 39.9)])
  expect is_blue(checks[0]) and is_white(checks[1])
}

test "she sits beside the pot, and her spoons, heel and fingers flash as they strike" {
  set_time_limit(40m)
  tab = open_kitchen()
  room = layout_of(tab).room
  expect is_red(color_in(tab, room, her_shawl))
  expect is_white(color_in(tab, room, on_knee))
  expect is_pea(color_in(tab, room, by_knee)) and is_carrot(color_in(tab, room, by_heel))

  by_fingers = List.filled_by(24, k => vec2(2 + F32(k % 4) * 0.7, 2.5 + F32(k / 4) * 0.5))
  expect not colors_in(tab, room, by_fingers).any(is_herb)
  skip(tab, 180ms)
  expect not is_white(color_in(tab, room, on_knee))
  expect not is_pea(color_in(tab, room, by_knee)) and not is_carrot(color_in(tab, room, by_heel))
  skip(tab, 100ms)
  expect colors_in(tab, room, by_fingers).any(is_herb)
}

test "in a crooked tune or a jig, the next frame has a late tap's stroke and its mark" {
  set_time_limit(40m)
  (tunes_on, frames_per_second) = each((2, 60), (4, 5))
  tab = open_kitchen()
  scene = layout_of(tab)
  for _ in 0..tunes_on { tab.click("Next tune") }
  tab.click("Hush")

  // Either way, the spot clears, and the last frame comes a few ticks after a step.
  if frames_per_second == 60 {
    skip(tab, 4330ms)
  } else {
    tab.set_gpu_drawing(false)
    tab.set_frame_rate(frames_per_second)
    wait(3383ms)  // A wait that ended between two frames would draw an extra one.
    tab.set_gpu_drawing(true)
    wait(200ms)
  }

  // At this flame the soup turns 7/15 of the way round in a second. The heart of a fresh puff is
  // paler than carrot, so this looks beside it.
  mark_at = current.place(F32(7) / 15 / F32(frames_per_second), inward: 0.3)
  before = colors_in(tab, scene.room, [on_knee, by_knee, by_heel])
  expect not is_white(before[0]) and not is_pea(before[1]) and not is_carrot(before[2])
  expect not is_carrot(color_in(tab, scene.pot, mark_at))

  tab.press("j")
  tab.press("f")
  wait(1s / frames_per_second)
  after = colors_in(tab, scene.room, [on_knee, by_knee, by_heel])
  expect is_white(after[0]) and is_pea(after[1]) and is_carrot(after[2])
  expect is_carrot(color_in(tab, scene.pot, mark_at))
}

test "at half the flame, the fire shrinks and the petals double" {
  set_time_limit(40m)
  tab = open_kitchen()
  tab.click("Half a turn to a bar")
  expect tab.is_visible("0.500 turns to a bar") and tab.is_visible(lining_up)

  skip(tab, 42_857ms)  // This is twenty bars.
  expect tab.is_visible("A rosette of 16 petals!")
  expect petals(tab, layout_of(tab).pot, 32) == "c.h.".repeat(8)
  expect not is_blue(color_in(tab, layout_of(tab).pot, flame_tip))
}

test "when the spoons and the roll sit out, only carrot is left, and only her heel flashes" {
  set_time_limit(40m)
  tab = open_kitchen()
  press_all(tab, ["1", "3"])
  skip(tab, 25_720ms)  // This is twelve bars.
  scene = layout_of(tab)
  expect petals(tab, scene.pot, 8) == "c.c.c.c."
    and not spoke(tab, scene.pot, 0.04, 0.5, 0.7).any(is_pea)
  seen = colors_in(tab, scene.room, [on_knee, by_knee, by_heel])
  expect not is_white(seen[0]) and not is_pea(seen[1]) and is_carrot(seen[2])
}

test "the page says how the flame compares with her tempo" {
  tab = open_tab("/")
  expect tab.is_visible("1.000 turns to a bar") and tab.is_visible("A rosette of 8 petals!")
  tab.type("Flame", "114")
  expect tab.is_visible("0.950 turns to a bar")
  expect tab.is_visible("The soup lags behind her. Work the flame.")
  tab.type("Flame", "126")
  expect tab.is_visible("The soup outruns her. Turn it down.")
}

test "she knows other tunes, and leaves the flame as it is" {
  tab = open_tab("/")
  tab.type("Flame", "60")
  tab.click("Seed 6")
  expect tab.is_visible("Le Reel de la soupe") and tab.is_visible("Seed 7")
  tab.click("Next tune")
  expect tab.is_visible("La Marguerite") and tab.is_visible("0.500 turns to a bar")
}

test "a pad or a key teaches her one part, and a box changes one step" {
  tab = open_tab("/")
  expect steps_of(tab, "Heel") == [1, 5, 9, 13] and steps_of(tab, "Roll") == [3, 7, 11, 15]
  tab.click("Tap: Roll")
  expect steps_of(tab, "Heel") == [1, 5, 9, 13] and steps_of(tab, "Roll") == [1]
  tab.press("f")
  tab.click("Heel on step 4")
  expect steps_of(tab, "Heel") == [1, 4] and tab.is_visible("A tune of your own")
  tab.press("down")
  expect tab.value("Flame") == "119"
}

test "when she's hushed the soup clears, and a pattern tapped on her then grows its own flower" {
  set_time_limit(40m)
  tab = open_kitchen()
  tab.click("Hush")
  expect tab.is_visible(resting)
  skip(tab, 25_714ms)  // This is twelve bars.
  expect petals(tab, layout_of(tab).pot, 8) == "........"

  // This far in, the broth is smooth and has no bubbles, so any grain is the sunken specks.
  broth = spoke(tab, layout_of(tab).pot, 0.3, 0.7, 0.78)
  expect List.filled_by(9, k => (broth[k + 1].r - broth[k].r).abs()).sum() > 40

  (lap, open_hand) = (vec2(0, 0), vec2(13, -15))
  for point in [lap, her_foot, open_hand] {
    touch_at(tab, layout_of(tab).room, point)
    skip(tab, 536ms)  // This is a quarter of a bar.
  }

  expect ["Spoons", "Heel", "Roll"].map(part => steps_of(tab, part)) == [[1], [5], [9]]
  skip(tab, 26_250ms)
  expect petals(tab, layout_of(tab).pot, 8) == "p...h.c."
    and tab.is_visible("A rosette of 3 petals!")
}

test "a bowl is kept after a reload, and has her cook its recipe again" {
  set_time_limit(40m)
  tab = open_kitchen(500, 500)
  tab.click("Next tune")
  tab.type("Flame", "90")
  skip(tab, 9s)
  tab.click("Ladle a bowl")
  tab.reload()
  expect tab.is_visible("Le Reel de la soupe")
  tab.click("Cook bowl 1 again")
  expect tab.is_visible("La Marguerite") and tab.is_visible("0.750 turns to a bar")
  expect tab.is_visible("Seed 3")
}

test "a full table takes no more until a bowl is eaten, which can be undone" {
  tab = open_tab("/")
  for _ in 0..7 { tab.click("Ladle a bowl") }
  expect tab.count(css(".bowl")) == 6
    and tab.is_visible("Every bowl is full. Eat one to make room.")
  tab.click("Eat bowl 3")
  expect tab.count(css(".bowl")) == 5 and not tab.is_visible("Cook bowl 3 again")
  tab.click("Undo")
  expect tab.is_visible("Cook bowl 3 again")
}

test "two tabs ladle into the same row without spilling each other's bowls" {
  set_time_limit(40m)
  second = open_kitchen(500, 500)
  second.click("Next tune")
  skip(second, 7s)
  second.set_gpu_drawing(false)
  first = open_tab("/")
  first.click("Ladle a bowl")
  second.click("Ladle a bowl")
  first.click("Cook bowl 2 again")
  second.click("Cook bowl 1 again")
  expect first.is_visible("La Marguerite") and second.is_visible("Le Reel de la soupe")
}

test "the ladle carries the flower to the first bowl, where it stays still until it's eaten" {
  set_time_limit(40m)
  tab = open_kitchen()
  scene = layout_of(tab)
  expect is_white(color_in(tab, scene.bowl(0), vec2(0.5, 0.5)))
  tab.click("Ladle a bowl")
  wait(17ms)  // A serving is drawn only once, so this frame can't be skipped.
  skip(tab, 280ms)
  handle = color_in(tab, scene.pot, vec2(0.57, 0.76))
  expect handle.b > 180 and handle.b > handle.r
  expect petals(tab, scene.bowl(0), 8) == "........"

  skip(tab, 1500ms)
  expect petals(tab, scene.bowl(0), 8) == "chchchch"
  expect petals(tab, scene.bowl(1), 8) == "........"
  tab.hover("Cook bowl 1 again")
  skip(tab, 3s)
  expect petals(tab, scene.held_up(scene.bowl(0)), 8) == "chchchch"
  tab.click("Eat bowl 1")
  skip(tab, 1s)
  expect petals(tab, scene.bowl(0), 8) == "........"
}

test "after a reload, a bowl shows its own flower and not the pot's" {
  set_time_limit(40m)
  tab = open_kitchen()
  skip(tab, 268ms)  // This is an eighth of a bar.
  tab.click("Ladle a bowl")
  tab.reload()
  wait(17ms)
  expect petals(tab, layout_of(tab).pot, 8) == "chchchch"
  expect petals(tab, layout_of(tab).bowl(0), 8) == "hchchchc"
}

test "she works the flame herself, until a person does" {
  set_time_limit(40m)
  tab = open_kitchen(500, 500)
  skip(tab, 18s)
  expect tab.is_checked("Let her cook") and tab.value("Flame") == "60"
  tab.type("Flame", "100")
  skip(tab, 1s)
  expect not tab.is_checked("Let her cook") and tab.value("Flame") == "100"
  tab.click("Let her cook")
  skip(tab, 100ms)
  expect tab.value("Flame") == "120"
}

test "she sings and the cat looks up, but only while the pot is in flower" {
  set_time_limit(40m)
  tab = open_kitchen()
  room = layout_of(tab).room
  expect color_in(tab, room, open_mouth).g < 80 and color_in(tab, room, raised_brow).r > 210
  tab.type("Flame", "111")
  skip(tab, 1071ms)  // This is half a bar, after which she sits as she did before.
  expect color_in(tab, room, open_mouth).g > 140 and color_in(tab, room, raised_brow).r < 195
}

test "the announcement, her singing and the cat all wait for new petals to grow" {
  set_time_limit(40m)
  tab = open_kitchen()
  room = layout_of(tab).room
  for number in [2, 4, 6, 8] { tab.click("Heel on step {number}") }
  expect tab.is_visible(lining_up)
  skip(tab, 17s)
  expect tab.is_visible(lining_up)
  expect color_in(tab, room, open_mouth).g > 140 and color_in(tab, room, raised_brow).r < 195
  skip(tab, 3s)
  expect tab.is_visible("A rosette of 12 petals!")
  expect color_in(tab, room, open_mouth).g < 80 and color_in(tab, room, raised_brow).r > 210
}

test "a tune that begins on nearly bare broth isn't announced until it has filled the pot" {
  set_time_limit(40m)
  tab = open_kitchen(500, 500)
  tab.click("Hush")
  skip(tab, 22s)
  tab.click("Next tune")
  expect tab.is_visible(lining_up)
  skip(tab, 17s)
  expect tab.is_visible(lining_up)
  skip(tab, 3s)
  expect tab.is_visible("A rosette of 8 petals!")
}

test "the rosette comes back when a step is unticked in time, and outlasts a new seed" {
  tab = open_tab("/")
  tab.click("Heel on step 10")
  expect tab.is_visible(lining_up)
  tab.click("Heel on step 10")
  expect tab.is_visible("A rosette of 8 petals!")
  tab.click("Seed 6")
  expect tab.is_visible("A rosette of 8 petals!")
}

test "the page says how to play" {
  tab = open_tab("/")
  tab.click("How to play")
  expect tab.is_visible("Work the flame") and tab.is_visible("Drop a heel, for carrot")
  tab.click("Back to the soup")
  expect not tab.is_visible("Work the flame")
}

test "on a phone, the pot is above her and the controls fit" {
  set_time_limit(40m)
  tab = open_kitchen(390, 780)
  scene = layout_of(tab)
  expect scene.pot.origin.y < scene.room.origin.y and petals(tab, scene.pot, 8) == "chchchch"
  expect is_red(color_in(tab, scene.room, her_shawl))
  expect tab.has_text(css(".scene p"), "Tap her a pattern,")
  expect not tab.overflows_horizontally(css("html"))
}

test "a beat sends out a ripple, and steam drifts over the stove" {
  set_time_limit(40m)
  tab = open_kitchen()
  pot = layout_of(tab).pot
  upstream = List.filled_by(8, k => vec2(0.9, -0.04 - F32(k) * 0.004))
  expect colors_in(tab, pot, upstream).count(color => color.r > 200) >= 3

  // The iron is dark and doesn't change, so only steam can lighten it.
  on_iron = List.filled_by(12, k => vec2(1.22, -0.55 - F32(k) * 0.04))
  before = colors_in(tab, pot, on_iron)
  tab.click("Hush")
  skip(tab, 2s)
  after = colors_in(tab, pot, on_iron)
  expect List.filled_by(12, k => (after[k].r - before[k].r).abs()).any(change => change > 20)
  expect colors_in(tab, pot, upstream).all(color => color.r < 200)
}

test "the sound switch silences her strokes, her humming and the answer to a tap"
    with Loudspeaker = Listener {} {
  set_time_limit(40m)
  tab = open_unwatched(500, 500)
  switch = role(:button, "Sound")
  expect tab.attribute(switch, "aria-pressed") == "true"
  wait(300ms)
  var heard: List<Sound> = [:stroke(:clack), :hum(4), :stroke(:roll)]
  expect sounds_so_far() == heard

  tab.click(switch)
  expect tab.attribute(switch, "aria-pressed") == "false"
  tab.press("f")
  wait(536ms)  // This is a quarter of a bar.
  expect sounds_so_far().size == heard.size

  // Nothing was saved up. The stray heel has spoiled the flower, so she no longer hums.
  tab.click(switch)
  tab.click("Tap: Heel")
  wait(268ms)
  heard += [:stroke(:heel), :stroke(:clack)]
  expect sounds_so_far() == heard
}
