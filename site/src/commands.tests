import shading { vec2 }
import test_tabs { css, wait }
import ./looking { open_kitchen, steps_of, touch_at, layout_of }

with test_tabs

type Tapper = key | pad | pot

test "a tap counts from when it was made, and not from the latest frame" {
  set_time_limit(40m)
  tapper = each(Tapper.key, Tapper.pad, Tapper.pot)
  tab = open_kitchen(500, 500)
  tab.set_gpu_drawing(false)
  tab.set_frame_rate(5)
  tab.click("Hush")

  // A wait would end with a frame of its own, so the GPU is taken away until after the tap.
  tab.lose_gpu()
  wait(120ms)
  match tapper {
    :key => tab.press("j")
    :pad => tab.click("Tap: Spoons")
    :pot => touch_at(tab, layout_of(tab).pot, vec2(0, 0))
  }

  expect tab.attribute(css("[data-part=clack] .now"), "aria-label") == "Spoons on step 1"
  expect steps_of(tab, "Spoons") == [2]
}
