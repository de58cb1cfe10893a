// Letting a part sit out, and bringing it back.
import test_tabs { css, open_tab, wait }
import ../rhythm { Voice }
import ../speaker { Loudspeaker }
import ./helpers/listener { Listener, strokes_in }
import ./helpers/panel {
  lining_up, make_my_pattern, my_pattern, press_all, reel, resting, shown, sitting_out, steps_of,
  switches,
}
import ./helpers/picture { her_foot, layout_of, touch_at }
import ./helpers/tabs { open_unwatched }

with test_tabs

test "her heels make a flower alone, and another when the spoons are back"
    with Loudspeaker = Listener {} {
  set_time_limit(40m)
  tab = open_unwatched()
  expect sitting_out(tab) == ""
  press_all(tab, ["1", "3"])
  expect sitting_out(tab) == "13" and not tab.is_checked("Let her cook")
  expect tab.is_visible("Le Reel de la soupe") and shown(tab) == reel
  tab.set_frame_rate(5)
  expect strokes_in(4s) == List.filled(7, Voice.heel)

  // This goes through the bars that she ornaments, and those ornaments were for the spoons.
  expect strokes_in(14s) == List.filled(26, Voice.heel) and tab.is_visible(lining_up)
  wait(2s)
  expect tab.is_visible("A rosette of 4 petals!")

  tab.press("1")
  wait(18s)
  expect tab.is_visible(lining_up)
  wait(2s)
  expect tab.is_visible("A rosette of 8 petals!") and sitting_out(tab) == "3"
}

test "with every part out she rests, and nothing has been set aside" {
  set_time_limit(5m)
  tab = open_tab("/")
  for switch in switches { tab.click(switch) }
  expect tab.is_visible(resting) and tab.is_disabled("Take it back")
  expect shown(tab) == reel and not tab.is_checked("Let her cook")
  tab.press("2")
  expect tab.is_visible(lining_up) and sitting_out(tab) == "13"
  press_all(tab, ["1", "3"])
  expect tab.is_visible("A rosette of 8 petals!")
}

test "a step, the meter, the seed, the flame and the tempo all leave a part out"
    with Loudspeaker = Listener {} {
  set_time_limit(40m)
  tab = open_unwatched()
  make_my_pattern(tab)
  tab.press("1")
  for control in ["Spoons on step 6", "12 steps", "Seed 6", "A third of a turn to a bar"] {
    tab.click(control)
  }

  tab.type("Tempo", "80")
  expect sitting_out(tab) == "1"
  expect shown(tab) == "Spoons 1 3 5 7 12, Heel 1, Roll; 0.333 turns to a bar; Seed 7"
  tab.set_frame_rate(10)
  expect strokes_in(100ms).is_empty()
  tab.press("1")
  expect strokes_in(3s).count(voice => voice == :clack) == 5
}

test "Next tune and Take it back bring every part back, and dimmed steps are set aside too" {
  set_time_limit(5m)
  tab = open_tab("/")
  make_my_pattern(tab)
  press_all(tab, ["1", "n"])
  expect tab.is_visible("Le Reel de la soupe") and sitting_out(tab) == ""
  press_all(tab, ["3", "z"])
  expect shown(tab) == my_pattern and sitting_out(tab) == ""
}

test "so do the other controls that give her a new start, and none loses a silenced pattern" {
  set_time_limit(10m)
  control = each("Hush", "Let her cook", "Teach her", "Cook bowl 1 again", "reload")
  tab = open_tab("/")
  tab.click("Ladle a bowl")
  make_my_pattern(tab)
  press_all(tab, ["1", "2", "3"])
  if control == "reload" { tab.reload() } else { tab.click(control) }
  expect sitting_out(tab) == ""
  tab.press("z")
  expect shown(tab) == my_pattern
}

test "a part stays out through Z with nothing to take back, and a switch ends no run of meters" {
  set_time_limit(5m)
  tab = open_tab("/")
  press_all(tab, ["2", "z", "b", "up"])
  expect sitting_out(tab) == "2"
  make_my_pattern(tab)
  tab.click("12 steps")
  tab.press("1")
  tab.click("16 steps")
  expect shown(tab) == my_pattern and sitting_out(tab) == "1"
}

test "a tap brings its own part back, and begins it afresh as usual" {
  set_time_limit(40m)
  tapper = each("key", "pad", "foot")
  tab = open_unwatched()
  press_all(tab, ["2", "3"])
  wait(536ms)
  match tapper {
    "key" => tab.press("f")
    "pad" => tab.click("Tap: Heel")
    else => touch_at(tab, layout_of(tab).room, her_foot)
  }

  expect steps_of(tab, "Heel") == [5] and sitting_out(tab) == "3"
}

test "in a lesson the switches are off and disabled, and their keys do nothing" {
  set_time_limit(5m)
  tab = open_tab("/")
  press_all(tab, ["1", "t"])
  expect sitting_out(tab) == "" and switches.all(switch => tab.is_disabled(switch))
  before = tab.screen()
  tab.press("2")
  expect tab.screen() == before and sitting_out(tab) == ""
  tab.press("t")
  expect sitting_out(tab) == "" and switches.all(switch => tab.is_enabled(switch))
}

test "the keys still teach her when the switch that had the focus has been disabled" {
  set_time_limit(5m)
  tab = open_tab("/")
  tab.click("Spoons sit out")
  press_all(tab, ["t", "j"])
  wait(2s)
  tab.press("t")
  expect steps_of(tab, "Spoons") == [1] and tab.value("Tempo") == "120"
}

test "a key that's held switches once" {
  set_time_limit(5m)
  key = each("1", "2", "3")
  tab = open_tab("/")
  tab.key_down(key)
  for _ in 0..3 {
    tab.key_repeat(key)
    expect sitting_out(tab) == key
  }

  tab.key_up(key)
  expect sitting_out(tab) == key
  expect tab.count(css(".out")) == 1 and tab.is_checked(css(".out [role=switch]"))
}
