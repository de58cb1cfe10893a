// How to play.
import test_tabs { css, open_tab }

with test_tabs

test "the page says how to play" {
  tab = open_tab("/")
  tab.click("How to play")
  expect tab.is_visible("Work the flame") and tab.is_visible("Drop a heel, for carrot")
  tab.click("Back to the soup")
  expect not tab.is_visible("Work the flame")
}

test "How to play lists each key" {
  set_time_limit(5m)
  tab = open_tab("/")
  tab.click("How to play")
  (labels, keys) = (tab.texts(css("dialog dt")), tab.texts(css("dialog dd")))
  expect List.filled_by(labels.size, k => "{keys[k]}: {labels[k]}") == [
    "J: Clack the spoons, for peas",
    "F: Drop a heel, for carrot",
    "K: Roll down her fingers, for herbs",
    "1: Spoons sit out",
    "2: Heel sits out",
    "3: Roll sits out",
    "T: Teach her a bar, or end it",
    "↑: Turn the flame up",
    "↓: Turn the flame down",
    "B: Ladle a bowl",
    "H: Hush",
    "N: Next tune",
    "Z: Take it back",
  ]
}

test "How to play explains the lesson, the tempo and the meter" {
  set_time_limit(5m)
  tab = open_tab("/")
  tab.click("How to play")
  for words in ["Press Teach her, play one bar", "The Tempo slider", "12, 15 or 16 steps"] {
    expect tab.has_text(css("dialog"), words)
  }
}

test "How to play explains the switches" {
  set_time_limit(5m)
  tab = open_tab("/")
  tab.click("How to play")
  expect tab.has_text(css("dialog"), "Let a part sit out with the switch at the end of its line.")
}
