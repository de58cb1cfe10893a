import test_tabs { BrowserTab, wait }
import ./kitchen { Kitchen }
import ./page_tests/helpers/picture { color_in, layout_of }
import ./page_tests/helpers/tabs { open_kitchen }
import ./puffs { Flowed }
import ./recipe { Flame }
import ./pot
import ./habits

fn bare(flame: Flame, flowed: Flowed = 0) -> Soup { Soup { marks: [], flame, flowed } }

test "a higher flame makes more bubbles" {
  expect [30, 60, 120, 150].map(flame => bubbles(bare(flame), 0).size) == [15, 30, 60, 75]
}

test "bubbles keep to the wall, and are too small and faint to pass for marks" (
  flame: Flame,
  flowed: Flowed,
  moment: u16,
) {
  for bubble in bubbles(bare(flame, flowed), F32(moment) / 65_536 * 3600) {
    expect 0.81 < bubble.center.length() < 0.99
    expect 0 < bubble.radius < 0.06 and 0 <= bubble.color.a <= 0.5
  }
}

test "bubbles ride round with the broth" {
  (first, later) = (bubbles(bare(120), 5), bubbles(bare(120, flowed: pot.turn / 4), 5))
  for k, bubble in first {
    expect (later[k].center - vec2(-bubble.center.y, bubble.center.x)).length() < 0.001
  }
}

test "each bubble swells in one place, and has faded away before it comes up in another" {
  frames = List.filled_by(400, frame => bubbles(bare(150), F32(frame) / 120))
  for k in 0..75 {
    var bursts = 0
    for frame in 1..frames.size {
      (before, after) = (frames[frame - 1][k], frames[frame][k])
      if after.center == before.center {
        expect after.radius >= before.radius
      } else {
        expect before.color.a < 0.01 and after.color.a < 0.01
        bursts += 1
      }
    }

    expect 1 <= bursts <= 4 and frames.any(frame => frame[k].color.a > 0.45)
  }
}

test "a beat makes a ripple, which dies away, and no bubble" {
  kitchen = Kitchen.left_to_her()
  unmarked = Soup { ..kitchen.soup(), marks: [] }
  expect bubbles(kitchen.soup(), 1) == bubbles(unmarked, 1) and ripples(unmarked).is_empty()

  // She has just played a clack and a heel. A grace note led into them, after a clack and a roll.
  expect ripples(kitchen.soup()).map(ring => ring.center) == [spot; 5]
}

// The broth has hardly any blue in it, so a bubble's pale glint stands out.
fn is_glinting(tab: BrowserTab, bubble: Ring) -> Bool {
  color_in(tab, layout_of(tab).pot, bubble.center - vec2(0.3, 0.4) * bubble.radius).b > 120
}

test "the bubbles are in the picture, and some go when the flame is turned down" with test_tabs {
  set_time_limit(40m)
  (tab, frame_seconds) = (open_kitchen(), 0.016)
  var kitchen = Kitchen(habits.recipe_after(0))
  _ = kitchen.pass_time(frame_seconds)
  first = bubbles(kitchen.soup(), kitchen.clock.time())
  for ripe in [8, 10, 20, 53] { expect is_glinting(tab, first[ripe]) }

  tab.type("Flame", "30")
  wait(17ms)
  kitchen.recipe.flame = 30
  _ = kitchen.pass_time(frame_seconds)
  gone = bubbles(Soup { ..kitchen.soup(), flame: 120 }, kitchen.clock.time())[20]
  expect gone.glint > 0 and not is_glinting(tab, gone)
}
