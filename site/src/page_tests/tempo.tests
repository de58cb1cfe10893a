// Her tempo.
import test_tabs { open_tab, wait }
import ./helpers/panel { lining_up, step_now }
import ./helpers/tabs { open_unwatched }

with test_tabs

test "the slider runs from 60 to 160, opens at 112, and shows its number" {
  set_time_limit(5m)
  tab = open_tab("/")
  expect tab.value("Tempo") == "112" and tab.is_visible("Tempo 112")
  expect tab.attribute("Tempo", "min") == "60" and tab.attribute("Tempo", "max") == "160"
  tab.type("Tempo", "97")
  expect tab.is_visible("Tempo 97")
}

test "the soup keeps pace with her at the slowest tempo and the fastest" {
  set_time_limit(40m)
  tab = open_unwatched()
  tab.type("Tempo", "60")
  tab.set_frame_rate(5)
  expect not tab.is_checked("Let her cook")
  for step in [5, 9, 13, 1] {
    expect tab.is_visible("1.000 turns to a bar") and tab.is_visible("A rosette of 8 petals!")
    wait(1s)
    expect step_now(tab) == "Heel on step {step}"
  }

  tab.type("Tempo", "160")
  tab.click("Half a turn to a bar")
  wait(25s)
  expect tab.is_visible(lining_up)
  wait(3s)
  expect tab.is_visible("A rosette of 16 petals!")
}

test "Next tune and the other controls keep the tempo, and her own cooking is at 112" {
  set_time_limit(5m)
  tab = open_tab("/")
  tab.type("Tempo", "75")
  tab.press("up")
  expect tab.value("Flame") == "121"
  for control in ["Seed 6", "Next tune", "Tap: Heel", "Roll on step 2", "Hush"] {
    tab.click(control)
    expect (control, tab.value("Tempo")) == (control, "75")
  }

  tab.click("Let her cook")
  expect tab.value("Tempo") == "112" and tab.is_visible("Tempo 112")
  expect tab.is_checked("Let her cook")
}
