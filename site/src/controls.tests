import test_tabs { css, open_tab }

with test_tabs

test "each notch sets the speed that it names" {
  set_time_limit(5m)
  tab = open_tab("/")
  expect tab.count(css(".notches button")) == 4
  for (symbol, label, speed) in [
    ("⅓", "A third of a turn to a bar", "0.333"),
    ("½", "Half a turn to a bar", "0.500"),
    ("⅔", "Two thirds of a turn to a bar", "0.667"),
    ("1", "One turn to a bar", "1.000"),
  ] {
    notch = css(".notches button", text: symbol)
    tab.click(notch)
    expect tab.name_of(notch) == label and tab.is_visible("{speed} turns to a bar")
    expect tab.texts(css(".notches [aria-pressed=true]")) == [symbol]
  }
}
