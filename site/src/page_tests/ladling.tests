// Ladling a bowl, keeping it, and holding it up.
import shading { vec2 }
import test_tabs { BrowserTab, css, open_tab, role, wait }
import ./helpers/picture { color_in, colors_in, is_white, layout_of, petals }
import ./helpers/saved_bowls { lay_table, saved_seeds }
import ./helpers/tabs { open_kitchen, skip }

with test_tabs

test "the ladle carries the flower to the first bowl, where it stays still until it's eaten" {
  set_time_limit(40m)
  tab = open_kitchen()
  scene = layout_of(tab)
  expect is_white(color_in(tab, scene.bowl(0), vec2(0.5, 0.5)))
  tab.click("Ladle a bowl")
  wait(17ms)  // A serving is drawn only once, so this frame can't be skipped.
  skip(tab, 280ms)
  handle = color_in(tab, scene.pot, vec2(0.57, 0.76))
  expect handle.b > 180 and handle.b > handle.r
  expect petals(tab, scene.bowl(0), 8) == "........"

  skip(tab, 1500ms)
  expect petals(tab, scene.bowl(0), 8) == "chchchch"
  expect petals(tab, scene.bowl(1), 8) == "........"
  tab.hover("Cook bowl 1 again")
  skip(tab, 3s)
  expect petals(tab, scene.held_up(scene.bowl(0)), 8) == "chchchch"
  tab.click("Eat bowl 1")
  skip(tab, 1s)
  expect petals(tab, scene.bowl(0), 8) == "........"
}

test "a bowl is kept after a reload, and has her cook its recipe again" {
  set_time_limit(40m)
  tab = open_kitchen(500, 500)
  tab.click("Next tune")
  tab.type("Flame", "90")
  skip(tab, 9s)
  tab.click("Ladle a bowl")
  tab.reload()
  expect tab.is_visible("Le Reel de la soupe")
  tab.click("Cook bowl 1 again")
  expect tab.is_visible("La Marguerite") and tab.is_visible("0.750 turns to a bar")
  expect tab.is_visible("Seed 3")
}

test "after a reload, a bowl shows its own flower and not the pot's" {
  set_time_limit(40m)
  tab = open_kitchen()
  skip(tab, 268ms)  // This is an eighth of a bar.
  tab.click("Ladle a bowl")
  tab.reload()
  wait(17ms)
  expect petals(tab, layout_of(tab).pot, 8) == "chchchch"
  expect petals(tab, layout_of(tab).bowl(0), 8) == "hchchchc"
}

test "two tabs ladle into the same row without spilling each other's bowls" {
  set_time_limit(40m)
  second = open_kitchen(500, 500)
  second.click("Next tune")
  skip(second, 7s)
  second.set_gpu_drawing(false)
  first = open_tab("/")
  first.click("Ladle a bowl")
  second.click("Ladle a bowl")
  first.click("Cook bowl 2 again")
  second.click("Cook bowl 1 again")
  expect first.is_visible("La Marguerite") and second.is_visible("Le Reel de la soupe")
}

test "a full table takes no more until a bowl is eaten, which can be undone" {
  tab = open_tab("/")
  for _ in 0..7 { tab.click("Ladle a bowl") }
  expect tab.count(css(".bowl")) == 6
    and tab.is_visible("Every bowl is full. Eat one to make room.")
  tab.click("Eat bowl 3")
  expect tab.count(css(".bowl")) == 5 and not tab.is_visible("Cook bowl 3 again")
  tab.click("Undo")
  expect tab.is_visible("Cook bowl 3 again")
}

test "a row that can't be read leaves the table empty, and the next save keeps its text" {
  set_time_limit(5m)
  tab = open_tab("/")
  for _ in 0..2 { tab.click("Ladle a bowl") }
  whole = tab.stored(:local, "bowls") else panic("nothing is saved")
  cut = whole.first_bytes(whole.size - 10)
  tab.store(:local, "bowls", cut, is_heard: false)
  tab.reload()
  expect tab.count(css(".bowl")) == 0 and tab.screen() == open_tab("/", browser: "new").screen()
  tab.click("Ladle a bowl")
  expect saved_seeds(tab) == [6, none, none, none, none, none]
  expect tab.stored(:local, "bowls.unread") == cut
}

fn open_with_two_bowls() -> BrowserTab {
  tab = open_kitchen()
  tab.click("Ladle a bowl")
  tab.click("Seed 6")
  skip(tab, 7s)
  tab.set_gpu_drawing(false)
  tab.click("Ladle a bowl")
  wait(2s)
  tab
}

// Lets the bowls settle, and looks for the lip of each of the first two where it would be held up.
fn held_up(tab: BrowserTab) -> List<Bool> {
  wait(600ms)
  tab.set_gpu_drawing(true)
  wait(17ms)
  scene = layout_of(tab)
  lip = [vec2(-0.8, -0.8), vec2(0, -1.13), vec2(0.8, -0.8)]
  seen = List.filled_by(2, k => colors_in(tab, scene.held_up(scene.bowl(k)), lip).all(is_white))
  tab.set_gpu_drawing(false)
  seen
}

test "the keyboard holds up a bowl and shows its recipe, as the pointer does" {
  set_time_limit(40m)
  tab = open_with_two_bowls()
  tab.press_in("Eat bowl 1", "tab")
  expect held_up(tab) == [false, true]
  expect tab.has_text(role(:tooltip), "turns to a bar, seed 7")
  tab.press("tab")
  expect held_up(tab) == [false, false]
}

test "a bowl that a finger has chosen isn't left in the air" {
  set_time_limit(40m)
  tab = open_with_two_bowls()
  tab.tap("Cook bowl 1 again")
  expect tab.is_focused("Cook bowl 1 again") and held_up(tab) == [false, false]
}

test "a bowl that another tab eats is put down" {
  set_time_limit(40m)
  tab = open_with_two_bowls()
  tab.hover("Cook bowl 1 again")
  expect held_up(tab) == [true, false]
  lay_table(tab, [])
  tab.hover("Hush")
  expect held_up(tab) == [false, false]
}
