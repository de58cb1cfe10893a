// Choosing a meter, and the original that a run of them starts from.
import test_tabs { BrowserTab, css, open_tab }
import ./helpers/panel { make_my_pattern, my_pattern, shown, sitting_out }

with test_tabs

// The meter that shows as chosen, which has to be the one that the boxes are in.
fn meter(tab: BrowserTab) -> Int {
  boxes = tab.count(css("[data-part=roll] .step"))
  expect tab.texts(css(".segmented [aria-pressed=true]")) == ["{boxes}"]
  boxes
}

fn with_spoons(steps: Str) -> Text { my_pattern.replace("1 3 4 9 16", steps) }

test "the choice of meter shows the present one, and only another stops her cooking" {
  set_time_limit(5m)
  tab = open_tab("/")
  tab.click("16 steps")
  expect meter(tab) == 16 and tab.is_checked("Let her cook")
  tab.click("12 steps")
  expect meter(tab) == 12 and not tab.is_checked("Let her cook")
  expect tab.is_disabled("Take it back")  // Her tune wasn't mine to set aside.
  tab.click("16 steps")
  expect tab.is_visible("Le Reel de la soupe")
  for _ in 0..2 { tab.click("Next tune") }
  expect meter(tab) == 15
}

test "each new meter starts from the same original, which is set aside once" {
  set_time_limit(5m)
  tab = open_tab("/")
  make_my_pattern(tab)
  for (count, spoons) in [(12, "1 3 7 12"), (15, "1 3 4 9 15"), (16, "1 3 4 9 16")] {
    tab.click("{count} steps")
    expect meter(tab) == count and shown(tab) == with_spoons(spoons)
  }

  tab.click("12 steps")
  tab.click("15 steps")
  tab.click("Take it back")
  expect meter(tab) == 16 and shown(tab) == my_pattern
}

test "the original outlasts whatever leaves the rhythm alone" {
  set_time_limit(5m)
  tab = open_tab("/")
  make_my_pattern(tab)
  tab.click("12 steps")
  tab.type("Tempo", "90")
  for control in ["One turn to a bar", "Seed 6", "Ladle a bowl", "12 steps", "16 steps"] {
    tab.click(control)
  }

  expect shown(tab) == "Spoons 1 3 4 9 16, Heel 1, Roll; 1.000 turns to a bar; Seed 7"
}

test "once something else has changed the rhythm, even back again, a new meter starts afresh" {
  set_time_limit(5m)
  tab = open_tab("/")
  make_my_pattern(tab)
  tab.click("12 steps")
  for control in each(
    ["Roll on step 2", "Roll on step 2"],
    ["Tap: Roll", "Roll on step 1"],
    ["Hush", "Take it back"],
    ["Next tune", "Take it back"],
    ["Let her cook", "Take it back"],
  ) {
    tab.click(control)
  }

  tab.click("16 steps")
  expect shown(tab) == with_spoons("1 4 9 16")
  tab.click("Take it back")
  expect meter(tab) == 12 and shown(tab) == with_spoons("1 3 7 12")
}

test "her tune in a new meter is mine, and comes back whole as the original for the next" {
  set_time_limit(5m)
  tab = open_tab("/")
  tab.press("n")
  tab.click("12 steps")
  tab.press("2")
  jig = "Spoons 1 3 4 6 7 9 10 12, Heel 1 3 4 6 7 9 10 12, Roll; 1.000 turns to a bar; Seed 3"
  expect tab.is_visible("A tune of your own") and shown(tab) == jig
  tab.press("n")
  expect tab.is_visible("Le Reel de la soupe") and tab.is_visible("Seed 6")
  expect sitting_out(tab) == ""
  tab.press("z")
  expect meter(tab) == 12 and shown(tab) == jig
  tab.click("16 steps")
  expect shown(tab)
    == "Spoons 1 4 5 8 9 12 13 16, Heel 1 4 5 8 9 12 13 16, Roll; 1.000 turns to a bar; Seed 3"
}
