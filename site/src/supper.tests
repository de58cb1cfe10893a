import shading { vec2 }
import test_tabs { BrowserTab, css, open_tab, role, wait }
import ./page_tests/helpers/panel { press_all, resting, shown, sitting_out }
import ./page_tests/helpers/picture { colors_in, is_white, layout_of }
import ./page_tests/helpers/saved_bowls { lay_table, recipe_in, saved_seeds }
import ./page_tests/helpers/tabs { open_kitchen, open_unwatched, skip }
import ./recipe { Recipe }
import ./servings { bowl_count }

with test_tabs

// Each serving has a seed of its own, by which it can be told from the others. One that's ladled
// from the opening pot has seed 6.
const first_seed = 20

fn open_full_table() -> BrowserTab {
  tab = open_tab("/")
  lay_table(tab, List.filled_by(bowl_count, number => {
    Recipe { ..tunes.all[0].recipe, seed: first_seed + number }
  }))

  tab
}

test "Undo puts a serving back in its own bowl" {
  tab = open_full_table()
  tab.click("Eat bowl 1")
  tab.click("Dismiss")
  tab.click("Eat bowl 4")
  tab.click("Undo")
  expect saved_seeds(tab) == [none, 21, 22, 23, 24, 25]
}

test "if the table has filled meanwhile, Undo waits for as long as it takes to make room" {
  tab = open_full_table()
  tab.click("Eat bowl 3")
  tab.click("Ladle a bowl")
  tab.click("Undo")
  wait(10m)
  expect tab.is_visible("Put bowl 3 back")
  tab.click("Eat bowl 5")
  tab.click("Put bowl 3 back")
  expect saved_seeds(tab) == [20, 21, 6, 23, 22, 25]
}

test "whatever another tab has ladled meanwhile, Undo loses no serving and moves no other" {
  set_time_limit(5m)
  (eaten, ladled) = (each(0, 3, 5), each(0..=3))
  (tab, other) = (open_full_table(), open_tab("/"))
  tab.click("Eat bowl 3")
  tab.click("Dismiss")
  tab.click("Eat bowl {eaten + 1}")
  for _ in 0..ladled { other.click("Ladle a bowl") }

  var expected = saved_seeds(tab)
  tab.click("Undo")
  if not expected.has(none) {
    tab.click("Put bowl {eaten + 1} back")  // There's still no room, so the offer has to stand.
    tab.click("Eat bowl 2")
    tab.click("Put bowl {eaten + 1} back")
    expected[1] = none
  }

  place = if expected[eaten] is none { eaten } else { expected.find(none) else panic("no room") }
  expected[place] = first_seed + eaten
  expect saved_seeds(tab) == expected
}

fn open_with_two_bowls() -> BrowserTab {
  tab = open_kitchen()
  tab.click("Ladle a bowl")
  tab.click("Seed 6")
  skip(tab, 7s)
  tab.set_gpu_drawing(false)
  tab.click("Ladle a bowl")
  wait(2s)
  tab
}

// Lets the bowls settle, and looks for the lip of each of the first two where it would be held up.
fn held_up(tab: BrowserTab) -> List<Bool> {
  wait(600ms)
  tab.set_gpu_drawing(true)
  wait(17ms)
  scene = layout_of(tab)
  lip = [vec2(-0.8, -0.8), vec2(0, -1.13), vec2(0.8, -0.8)]
  seen = List.filled_by(2, k => colors_in(tab, scene.held_up(scene.bowl(k)), lip).all(is_white))
  tab.set_gpu_drawing(false)
  seen
}

test "the keyboard holds up a bowl and shows its recipe, as the pointer does" {
  set_time_limit(40m)
  tab = open_with_two_bowls()
  tab.press_in("Eat bowl 1", "tab")
  expect held_up(tab) == [false, true]
  expect tab.has_text(role(:tooltip), "turns to a bar, seed 7")
  tab.press("tab")
  expect held_up(tab) == [false, false]
}

test "a bowl that a finger has chosen isn't left in the air" {
  set_time_limit(40m)
  tab = open_with_two_bowls()
  tab.tap("Cook bowl 1 again")
  expect tab.is_focused("Cook bowl 1 again") and held_up(tab) == [false, false]
}

test "a bowl that another tab eats is put down" {
  set_time_limit(40m)
  tab = open_with_two_bowls()
  tab.hover("Cook bowl 1 again")
  expect held_up(tab) == [true, false]
  lay_table(tab, [])
  tab.hover("Hush")
  expect held_up(tab) == [false, false]
}

test "a bowl cooks the flower that it shows, though she has turned the flame down since" {
  set_time_limit(40m)
  tab = open_kitchen(500, 500)
  for pause in [18s, 11s, 2s] {
    skip(tab, pause)
    tab.click("Ladle a bowl")
  }

  expect recipe_in(tab, 1) == "Le Reel de la soupe, 1.000 turns to a bar, seed 6, tempo 112"
  expect recipe_in(tab, 2) == "Le Reel de la soupe, 1.000 turns to a bar, seed 6, tempo 112"
  expect recipe_in(tab, 3) == "Le Reel de la soupe, 0.500 turns to a bar, seed 6, tempo 112"
  tab.click("Cook bowl 1 again")
  skip(tab, 20s)
  expect tab.is_visible("A rosette of 8 petals!")
}

test "two stretches of one recipe count together" {
  set_time_limit(40m)
  tab = open_kitchen(500, 500)
  for key in ["down", "up"] {
    tab.press(key)
    skip(tab, 4s)
  }

  tab.click("Half a turn to a bar")
  tab.click("Ladle a bowl")
  expect recipe_in(tab, 1) == "Le Reel de la soupe, 1.000 turns to a bar, seed 6, tempo 112"
}

test "if no recipe has had three turns, a bowl takes the present one" {
  set_time_limit(40m)
  tab = open_kitchen(500, 500)
  tab.click("Seed 6")
  skip(tab, 6s)
  tab.click("Seed 7")
  skip(tab, 2s)
  tab.click("Ladle a bowl")
  expect recipe_in(tab, 1) == "Le Reel de la soupe, 1.000 turns to a bar, seed 8, tempo 112"
}

test "after a long rest, a bowl cooks the new pattern and not the silence" {
  set_time_limit(40m)
  tab = open_kitchen(500, 500)
  tab.click("Hush")
  skip(tab, 10s)
  tab.click("Spoons on step 1")
  tab.click("Ladle a bowl")
  tab.click("Next tune")
  tab.click("Cook bowl 1 again")
  expect tab.is_checked("Spoons on step 1") and tab.count(css(".score :checked")) == 1
}

test "a bowl cooks what she was playing, without a part that sat out" {
  set_time_limit(40m)
  tab = open_unwatched()
  tab.set_frame_rate(5)
  press_all(tab, ["1", "b"])
  wait(6400ms)  // No recipe has had more than three of the last six turns.
  tab.click("Seed 6")
  wait(200ms)
  tab.press("b")
  wait(7s)
  press_all(tab, ["1", "2", "b"])

  others = "Heel 1 5 9 13, Roll 3 7 11 15; 1.000 turns to a bar"
  for (bowl, recipe) in [
    (1, "Spoons 1 3 5 7 9 11 13 15, {others}; Seed 6"),
    (2, "Spoons, {others}; Seed 7"),
    (3, "Spoons, {others}; Seed 7"),
  ] {
    tab.click("Cook bowl {bowl} again")
    expect (bowl, shown(tab), sitting_out(tab)) == (bowl, recipe, "")
  }
}

test "a bowl keeps the tempo at which it was ladled, which has no say in its recipe" {
  set_time_limit(40m)
  tab = open_unwatched()
  tab.set_frame_rate(5)
  tab.type("Tempo", "120")
  wait(4s)
  tab.type("Tempo", "60")
  wait(8s)
  tab.click("Seed 6")
  tab.click("Ladle a bowl")
  expect recipe_in(tab, 1) == "Le Reel de la soupe, 1.000 turns to a bar, seed 6, tempo 60"
  tab.click("Let her cook")
  expect tab.value("Tempo") == "112"
  tab.reload()
  tab.click("Cook bowl 1 again")
  expect tab.value("Tempo") == "60" and not tab.is_checked("Let her cook")
}

test "a bowl or a pattern that was saved before there was a tempo has 112" {
  set_time_limit(5m)
  steps = List.filled(12, `{"clack":true,"heel":false,"roll":false}`).join(",")
  recipe = `{"rhythm":{"steps":[` + steps + `]},"flame":90,"seed":41}`
  tab = open_tab("/")
  tab.store(:local, "shelf", `{"recipe":` + recipe + "}")
  bowls = `{"recipe":` + recipe + `,"marks":[]},null,null,null,null,null`
  tab.store(:local, "bowls", `{"bowls":[` + bowls + "]}")
  expect recipe_in(tab, 1) == "A tune of your own, 0.750 turns to a bar, seed 41, tempo 112"
  tab.type("Tempo", "60")
  tab.click(each("Cook bowl 1 again", "Take it back"))
  expect tab.value("Tempo") == "112" and tab.is_visible("Seed 41")
}

test "a bowl that's ladled long after every part has sat out cooks silence" {
  set_time_limit(40m)
  tab = open_unwatched()
  tab.set_frame_rate(5)
  press_all(tab, ["1", "2", "3"])
  wait(8s)
  tab.click("Ladle a bowl")
  expect recipe_in(tab, 1) == "A tune of your own, 1.000 turns to a bar, seed 6, tempo 112"
  tab.click("Cook bowl 1 again")
  expect tab.count(css(".step:checked")) == 0 and sitting_out(tab) == ""
  expect tab.is_visible(resting) and tab.is_disabled("Take it back")
}

test "a row that can't be read leaves the table empty, and the next save keeps its text" {
  set_time_limit(5m)
  tab = open_tab("/")
  for _ in 0..2 { tab.click("Ladle a bowl") }
  whole = tab.stored(:local, "bowls") else panic("nothing is saved")
  cut = whole.first_bytes(whole.size - 10)
  tab.store(:local, "bowls", cut, is_heard: false)
  tab.reload()
  expect tab.count(css(".bowl")) == 0 and tab.screen() == open_tab("/", browser: "new").screen()
  tab.click("Ladle a bowl")
  expect saved_seeds(tab) == [6, none, none, none, none, none]
  expect tab.stored(:local, "bowls.unread") == cut
}
