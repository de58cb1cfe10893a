// Working the flame.
import test_tabs { css, open_tab }

with test_tabs

test "the page says how the flame compares with her tempo" {
  tab = open_tab("/")
  expect tab.is_visible("1.000 turns to a bar") and tab.is_visible("A rosette of 8 petals!")
  tab.type("Flame", "114")
  expect tab.is_visible("0.950 turns to a bar")
  expect tab.is_visible("The soup lags behind her. Work the flame.")
  tab.type("Flame", "126")
  expect tab.is_visible("The soup outruns her. Turn it down.")
}

test "each notch sets the speed that it names" {
  set_time_limit(5m)
  tab = open_tab("/")
  expect tab.count(css(".notches button")) == 4
  for (symbol, label, speed) in [
    ("⅓", "A third of a turn to a bar", "0.333"),
    ("½", "Half a turn to a bar", "0.500"),
    ("⅔", "Two thirds of a turn to a bar", "0.667"),
    ("1", "One turn to a bar", "1.000"),
  ] {
    notch = css(".notches button", text: symbol)
    tab.click(notch)
    expect tab.name_of(notch) == label and tab.is_visible("{speed} turns to a bar")
    expect tab.texts(css(".notches [aria-pressed=true]")) == [symbol]
  }
}

test "the arrows take the flame no farther than its ends" {
  set_time_limit(5m)
  tab = open_tab("/")
  for (flame, key, speed) in [("150", "up", "1.250"), ("30", "down", "0.250")] {
    tab.type("Flame", flame)
    tab.press(key)
    expect tab.is_visible("{speed} turns to a bar")
  }
}
