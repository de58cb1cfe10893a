import test_tabs { css, open_tab }
import ./page_tests/helpers/saved_bowls { lay_table }
import ./recipe { Recipe }

with test_tabs

test "each notch sets the speed that it names" {
  set_time_limit(5m)
  tab = open_tab("/")
  expect tab.count(css(".notches button")) == 4
  for (symbol, label, speed) in [
    ("⅓", "A third of a turn to a bar", "0.333"),
    ("½", "Half a turn to a bar", "0.500"),
    ("⅔", "Two thirds of a turn to a bar", "0.667"),
    ("1", "One turn to a bar", "1.000"),
  ] {
    notch = css(".notches button", text: symbol)
    tab.click(notch)
    expect tab.name_of(notch) == label and tab.is_visible("{speed} turns to a bar")
    expect tab.texts(css(".notches [aria-pressed=true]")) == [symbol]
  }
}

test "the arrows take the flame no farther than its ends" {
  set_time_limit(5m)
  tab = open_tab("/")
  for (flame, key, speed) in [("150", "up", "1.250"), ("30", "down", "0.250")] {
    tab.type("Flame", flame)
    tab.press(key)
    expect tab.is_visible("{speed} turns to a bar")
  }
}

test "the seed after 999 is 0" {
  set_time_limit(5m)
  tab = open_tab("/")
  lay_table(tab, [Recipe { ..tunes.all[0].recipe, seed: 999 }])
  tab.click("Cook bowl 1 again")
  tab.click("Seed 999")
  expect tab.is_visible("Seed 0")
}
