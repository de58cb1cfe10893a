// She's seen to play each mark.
import shading { vec2 }
import test_tabs { wait }
import ../current
import ./helpers/panel { press_all }
import ./helpers/picture {
  by_heel, by_knee, color_in, colors_in, her_shawl, is_carrot, is_herb, is_pea, is_red, is_white,
  layout_of, on_knee, petals, spoke,
}
import ./helpers/tabs { open_kitchen, skip }

with test_tabs

test "she sits beside the pot, and her spoons, heel and fingers flash as they strike" {
  set_time_limit(40m)
  tab = open_kitchen()
  room = layout_of(tab).room
  expect is_red(color_in(tab, room, her_shawl))
  expect is_white(color_in(tab, room, on_knee))
  expect is_pea(color_in(tab, room, by_knee)) and is_carrot(color_in(tab, room, by_heel))

  by_fingers = List.filled_by(24, k => vec2(2 + F32(k % 4) * 0.7, 2.5 + F32(k / 4) * 0.5))
  expect not colors_in(tab, room, by_fingers).any(is_herb)
  skip(tab, 180ms)
  expect not is_white(color_in(tab, room, on_knee))
  expect not is_pea(color_in(tab, room, by_knee)) and not is_carrot(color_in(tab, room, by_heel))
  skip(tab, 100ms)
  expect colors_in(tab, room, by_fingers).any(is_herb)
}

test "in a crooked tune or a jig, the next frame has a late tap's stroke and its mark" {
  set_time_limit(40m)
  (tunes_on, frames_per_second) = each((2, 60), (4, 5))
  tab = open_kitchen()
  scene = layout_of(tab)
  for _ in 0..tunes_on { tab.click("Next tune") }
  tab.click("Hush")

  // Either way, the spot clears, and the last frame comes a few ticks after a step.
  if frames_per_second == 60 {
    skip(tab, 4330ms)
  } else {
    tab.set_gpu_drawing(false)
    tab.set_frame_rate(frames_per_second)
    wait(3383ms)  // A wait that ended between two frames would draw an extra one.
    tab.set_gpu_drawing(true)
    wait(200ms)
  }

  // At this flame the soup turns 7/15 of the way round in a second. The heart of a fresh puff is
  // paler than carrot, so this looks beside it.
  mark_at = current.place(F32(7) / 15 / F32(frames_per_second), inward: 0.3)
  before = colors_in(tab, scene.room, [on_knee, by_knee, by_heel])
  expect not is_white(before[0]) and not is_pea(before[1]) and not is_carrot(before[2])
  expect not is_carrot(color_in(tab, scene.pot, mark_at))

  tab.press("j")
  tab.press("f")
  wait(1s / frames_per_second)
  after = colors_in(tab, scene.room, [on_knee, by_knee, by_heel])
  expect is_white(after[0]) and is_pea(after[1]) and is_carrot(after[2])
  expect is_carrot(color_in(tab, scene.pot, mark_at))
}

test "the next frame shows her answering a tap in a lesson, and then coming in" {
  set_time_limit(40m)
  tab = open_kitchen()
  room = layout_of(tab).room
  tab.press("t")
  for keys in [["j", "f"][..], ["t"][..]] {
    skip(tab, 2s)
    before = colors_in(tab, room, [by_knee, by_heel])
    expect not is_pea(before[0]) and not is_carrot(before[1])
    press_all(tab, keys)
    wait(17ms)
    after = colors_in(tab, room, [by_knee, by_heel])
    expect is_pea(after[0]) and is_carrot(after[1])
  }
}

test "when the spoons and the roll sit out, only carrot is left, and only her heel flashes" {
  set_time_limit(40m)
  tab = open_kitchen()
  press_all(tab, ["1", "3"])
  skip(tab, 25_720ms)  // This is twelve bars.
  scene = layout_of(tab)
  expect petals(tab, scene.pot, 8) == "c.c.c.c."
    and not spoke(tab, scene.pot, 0.04, 0.5, 0.7).any(is_pea)
  seen = colors_in(tab, scene.room, [on_knee, by_knee, by_heel])
  expect not is_white(seen[0]) and not is_pea(seen[1]) and is_carrot(seen[2])
}
