import json
import test_tabs { BrowserTab, open_tab, wait }

with test_tabs

// The page opens with this seed.
const first_seed = 6

// Each serving has a seed of its own, by which it can be told from the others.
fn ladle_seed(tab: BrowserTab, seed: Int) {
  tab.click("Ladle a bowl")
  tab.click("Seed {seed}")
}

fn open_full_table() -> BrowserTab {
  tab = open_tab("/")
  for number in 0..bowl_count { ladle_seed(tab, first_seed + number) }
  tab
}

// The seed of each bowl that the browser has saved.
fn saved_seeds(tab: BrowserTab) -> List<Int?> {
  saved = json.decode<Row>(tab.stored(:local, "bowls") else panic("nothing is saved"))
  saved.bowls.map(bowl => bowl.map(serving => Int(serving.recipe.seed)))
}

test "Undo puts a serving back in its own bowl" {
  tab = open_full_table()
  tab.click("Eat bowl 1")
  tab.click("Dismiss")
  tab.click("Eat bowl 4")
  tab.click("Undo")
  expect saved_seeds(tab) == [none, 7, 8, 9, 10, 11]
}

test "if the table has filled meanwhile, Undo waits for as long as it takes to make room" {
  tab = open_full_table()
  tab.click("Eat bowl 3")
  ladle_seed(tab, 12)
  tab.click("Undo")
  wait(10m)
  expect tab.is_visible("Put bowl 3 back")
  tab.click("Eat bowl 5")
  tab.click("Put bowl 3 back")
  expect saved_seeds(tab) == [6, 7, 12, 9, 8, 11]
}

test "whatever another tab has ladled meanwhile, Undo loses no serving and moves no other" {
  set_time_limit(5m)
  (eaten, ladled) = (each(0, 3, 5), each(0..=3))
  (tab, other) = (open_full_table(), open_tab("/"))
  tab.click("Eat bowl 3")
  tab.click("Dismiss")
  tab.click("Eat bowl {eaten + 1}")
  for _ in 0..ladled { other.click("Ladle a bowl") }

  var expected = saved_seeds(tab)
  tab.click("Undo")
  if not expected.has(none) {
    tab.click("Put bowl {eaten + 1} back")  // There's still no room, so the offer has to stand.
    tab.click("Eat bowl 2")
    tab.click("Put bowl {eaten + 1} back")
    expected[1] = none
  }

  place = if expected[eaten] is none { eaten } else { expected.find(none) else panic("no room") }
  expected[place] = first_seed + eaten
  expect saved_seeds(tab) == expected
}
