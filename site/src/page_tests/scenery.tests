// The stove, the room and the steam, as the picture shows them.
import shading { vec2 }
import test_tabs { open_tab }
import ./helpers/picture {
  color_in, colors_in, flame_tip, is_blue, is_red, is_white, layout_of, petals,
}
import ./helpers/tabs { open_kitchen, skip }

with test_tabs

test "a browser with no GPU is told what's missing" {
  expect open_tab("/").is_visible("This page needs WebGPU.")
}

test "the soup is in an enamel pot, on a ring of flame" {
  set_time_limit(40m)
  tab = open_kitchen()
  pot = layout_of(tab).pot
  expect is_white(color_in(tab, pot, vec2(0, 1.058))) and is_red(color_in(tab, pot, vec2(0, 1.085)))
  expect is_blue(color_in(tab, pot, flame_tip))
}

test "beside the stove are a window on the night and a table with a checked cloth" {
  set_time_limit(40m)
  tab = open_kitchen()
  room = layout_of(tab).room
  sky = color_in(tab, room, vec2(28, -31))
  expect sky.b > sky.r + 30 and sky.g < 90

  checks = colors_in(tab, room, [vec2(1.2, 37.5), vec2(3.6, 39.9)])
  expect is_blue(checks[0]) and is_white(checks[1])
}

test "a beat sends out a ripple, and steam drifts over the stove" {
  set_time_limit(40m)
  tab = open_kitchen()
  pot = layout_of(tab).pot
  upstream = List.filled_by(8, k => vec2(0.9, -0.04 - F32(k) * 0.004))
  expect colors_in(tab, pot, upstream).count(color => color.r > 200) >= 3

  // The iron is dark and doesn't change, so only steam can lighten it.
  on_iron = List.filled_by(12, k => vec2(1.22, -0.55 - F32(k) * 0.04))
  before = colors_in(tab, pot, on_iron)
  tab.click("Hush")
  skip(tab, 2s)
  after = colors_in(tab, pot, on_iron)
  expect List.filled_by(12, k => (after[k].r - before[k].r).abs()).any(change => change > 20)
  expect colors_in(tab, pot, upstream).all(color => color.r < 200)
}

test "the flower is still there after the GPU is lost" {
  set_time_limit(40m)
  tab = open_kitchen()
  tab.lose_gpu(missing_for: 1s)
  skip(tab, 3s)
  seen = petals(tab, layout_of(tab).pot, 15)
  expect seen.has('c') and seen.has('h')
}
