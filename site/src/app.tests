import shading { vec2 }
import test_tabs { css, open_tab, wait }
import ./page_tests/helpers/picture { color_in, is_white, layout_of, petals }
import ./page_tests/helpers/tabs { open_kitchen, skip }

with test_tabs

test "a bowl is kept after a reload, and has her cook its recipe again" {
  set_time_limit(40m)
  tab = open_kitchen(500, 500)
  tab.click("Next tune")
  tab.type("Flame", "90")
  skip(tab, 9s)
  tab.click("Ladle a bowl")
  tab.reload()
  expect tab.is_visible("Le Reel de la soupe")
  tab.click("Cook bowl 1 again")
  expect tab.is_visible("La Marguerite") and tab.is_visible("0.750 turns to a bar")
  expect tab.is_visible("Seed 3")
}

test "a full table takes no more until a bowl is eaten, which can be undone" {
  tab = open_tab("/")
  for _ in 0..7 { tab.click("Ladle a bowl") }
  expect tab.count(css(".bowl")) == 6
    and tab.is_visible("Every bowl is full. Eat one to make room.")
  tab.click("Eat bowl 3")
  expect tab.count(css(".bowl")) == 5 and not tab.is_visible("Cook bowl 3 again")
  tab.click("Undo")
  expect tab.is_visible("Cook bowl 3 again")
}

test "two tabs ladle into the same row without spilling each other's bowls" {
  set_time_limit(40m)
  second = open_kitchen(500, 500)
  second.click("Next tune")
  skip(second, 7s)
  second.set_gpu_drawing(false)
  first = open_tab("/")
  first.click("Ladle a bowl")
  second.click("Ladle a bowl")
  first.click("Cook bowl 2 again")
  second.click("Cook bowl 1 again")
  expect first.is_visible("La Marguerite") and second.is_visible("Le Reel de la soupe")
}

test "the ladle carries the flower to the first bowl, where it stays still until it's eaten" {
  set_time_limit(40m)
  tab = open_kitchen()
  scene = layout_of(tab)
  expect is_white(color_in(tab, scene.bowl(0), vec2(0.5, 0.5)))
  tab.click("Ladle a bowl")
  wait(17ms)  // A serving is drawn only once, so this frame can't be skipped.
  skip(tab, 280ms)
  handle = color_in(tab, scene.pot, vec2(0.57, 0.76))
  expect handle.b > 180 and handle.b > handle.r
  expect petals(tab, scene.bowl(0), 8) == "........"

  skip(tab, 1500ms)
  expect petals(tab, scene.bowl(0), 8) == "chchchch"
  expect petals(tab, scene.bowl(1), 8) == "........"
  tab.hover("Cook bowl 1 again")
  skip(tab, 3s)
  expect petals(tab, scene.held_up(scene.bowl(0)), 8) == "chchchch"
  tab.click("Eat bowl 1")
  skip(tab, 1s)
  expect petals(tab, scene.bowl(0), 8) == "........"
}

test "after a reload, a bowl shows its own flower and not the pot's" {
  set_time_limit(40m)
  tab = open_kitchen()
  skip(tab, 268ms)  // This is an eighth of a bar.
  tab.click("Ladle a bowl")
  tab.reload()
  wait(17ms)
  expect petals(tab, layout_of(tab).pot, 8) == "chchchch"
  expect petals(tab, layout_of(tab).bowl(0), 8) == "hchchchc"
}
