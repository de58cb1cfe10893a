// Which recipe and tempo a bowl takes.
import test_tabs { css, open_tab, wait }
import ./helpers/panel { press_all, resting, shown, sitting_out }
import ./helpers/saved_bowls { recipe_in }
import ./helpers/tabs { open_kitchen, open_unwatched, skip }

with test_tabs

test "a bowl cooks the flower that it shows, though she has turned the flame down since" {
  set_time_limit(40m)
  tab = open_kitchen(500, 500)
  for pause in [18s, 11s, 2s] {
    skip(tab, pause)
    tab.click("Ladle a bowl")
  }

  expect recipe_in(tab, 1) == "Le Reel de la soupe, 1.000 turns to a bar, seed 6, tempo 112"
  expect recipe_in(tab, 2) == "Le Reel de la soupe, 1.000 turns to a bar, seed 6, tempo 112"
  expect recipe_in(tab, 3) == "Le Reel de la soupe, 0.500 turns to a bar, seed 6, tempo 112"
  tab.click("Cook bowl 1 again")
  skip(tab, 20s)
  expect tab.is_visible("A rosette of 8 petals!")
}

test "two stretches of one recipe count together" {
  set_time_limit(40m)
  tab = open_kitchen(500, 500)
  for key in ["down", "up"] {
    tab.press(key)
    skip(tab, 4s)
  }

  tab.click("Half a turn to a bar")
  tab.click("Ladle a bowl")
  expect recipe_in(tab, 1) == "Le Reel de la soupe, 1.000 turns to a bar, seed 6, tempo 112"
}

test "if no recipe has had three turns, a bowl takes the present one" {
  set_time_limit(40m)
  tab = open_kitchen(500, 500)
  tab.click("Seed 6")
  skip(tab, 6s)
  tab.click("Seed 7")
  skip(tab, 2s)
  tab.click("Ladle a bowl")
  expect recipe_in(tab, 1) == "Le Reel de la soupe, 1.000 turns to a bar, seed 8, tempo 112"
}

test "after a long rest, a bowl cooks the new pattern and not the silence" {
  set_time_limit(40m)
  tab = open_kitchen(500, 500)
  tab.click("Hush")
  skip(tab, 10s)
  tab.click("Spoons on step 1")
  tab.click("Ladle a bowl")
  tab.click("Next tune")
  tab.click("Cook bowl 1 again")
  expect tab.is_checked("Spoons on step 1") and tab.count(css(".score :checked")) == 1
}

test "a bowl cooks what she was playing, without a part that sat out" {
  set_time_limit(40m)
  tab = open_unwatched()
  tab.set_frame_rate(5)
  press_all(tab, ["1", "b"])
  wait(6400ms)  // No recipe has had more than three of the last six turns.
  tab.click("Seed 6")
  wait(200ms)
  tab.press("b")
  wait(7s)
  press_all(tab, ["1", "2", "b"])

  others = "Heel 1 5 9 13, Roll 3 7 11 15; 1.000 turns to a bar"
  for (bowl, recipe) in [
    (1, "Spoons 1 3 5 7 9 11 13 15, {others}; Seed 6"),
    (2, "Spoons, {others}; Seed 7"),
    (3, "Spoons, {others}; Seed 7"),
  ] {
    tab.click("Cook bowl {bowl} again")
    expect (bowl, shown(tab), sitting_out(tab)) == (bowl, recipe, "")
  }
}

test "a bowl that's ladled long after every part has sat out cooks silence" {
  set_time_limit(40m)
  tab = open_unwatched()
  tab.set_frame_rate(5)
  press_all(tab, ["1", "2", "3"])
  wait(8s)
  tab.click("Ladle a bowl")
  expect recipe_in(tab, 1) == "A tune of your own, 1.000 turns to a bar, seed 6, tempo 112"
  tab.click("Cook bowl 1 again")
  expect tab.count(css(".step:checked")) == 0 and sitting_out(tab) == ""
  expect tab.is_visible(resting) and tab.is_disabled("Take it back")
}

test "a bowl keeps the tempo at which it was ladled, which has no say in its recipe" {
  set_time_limit(40m)
  tab = open_unwatched()
  tab.set_frame_rate(5)
  tab.type("Tempo", "120")
  wait(4s)
  tab.type("Tempo", "60")
  wait(8s)
  tab.click("Seed 6")
  tab.click("Ladle a bowl")
  expect recipe_in(tab, 1) == "Le Reel de la soupe, 1.000 turns to a bar, seed 6, tempo 60"
  tab.click("Let her cook")
  expect tab.value("Tempo") == "112"
  tab.reload()
  tab.click("Cook bowl 1 again")
  expect tab.value("Tempo") == "60" and not tab.is_checked("Let her cook")
}

test "a bowl or a pattern that was saved before there was a tempo has 112" {
  set_time_limit(5m)
  steps = List.filled(12, `{"clack":true,"heel":false,"roll":false}`).join(",")
  recipe = `{"rhythm":{"steps":[` + steps + `]},"flame":90,"seed":41}`
  tab = open_tab("/")
  tab.store(:local, "shelf", `{"recipe":` + recipe + "}")
  bowls = `{"recipe":` + recipe + `,"marks":[]},null,null,null,null,null`
  tab.store(:local, "bowls", `{"bowls":[` + bowls + "]}")
  expect recipe_in(tab, 1) == "A tune of your own, 0.750 turns to a bar, seed 41, tempo 112"
  tab.type("Tempo", "60")
  tab.click(each("Cook bowl 1 again", "Take it back"))
  expect tab.value("Tempo") == "112" and tab.is_visible("Seed 41")
}
