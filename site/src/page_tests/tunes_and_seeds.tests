// Her tunes, their seeds, and her own cooking.
import test_tabs { open_tab }
import ../recipe { Recipe }
import ../tunes
import ./helpers/saved_bowls { lay_table }
import ./helpers/tabs { open_kitchen, skip }

with test_tabs

test "she knows other tunes, and leaves the flame as it is" {
  tab = open_tab("/")
  tab.type("Flame", "60")
  tab.click("Seed 6")
  expect tab.is_visible("Le Reel de la soupe") and tab.is_visible("Seed 7")
  tab.click("Next tune")
  expect tab.is_visible("La Marguerite") and tab.is_visible("0.500 turns to a bar")
}

test "the seed after 999 is 0" {
  set_time_limit(5m)
  tab = open_tab("/")
  lay_table(tab, [Recipe { ..tunes.all[0].recipe, seed: 999 }])
  tab.click("Cook bowl 1 again")
  tab.click("Seed 999")
  expect tab.is_visible("Seed 0")
}

test "she works the flame herself, until a person does" {
  set_time_limit(40m)
  tab = open_kitchen(500, 500)
  skip(tab, 18s)
  expect tab.is_checked("Let her cook") and tab.value("Flame") == "60"
  tab.type("Flame", "100")
  skip(tab, 1s)
  expect not tab.is_checked("Let her cook") and tab.value("Flame") == "100"
  tab.click("Let her cook")
  skip(tab, 100ms)
  expect tab.value("Flame") == "120"
}
