// Setting a pattern aside, and taking it back.
import test_tabs { BrowserTab, css, open_tab, wait }
import ../recipe { Recipe }
import ../rhythm { Rhythm, rest }
import ./helpers/panel { make_my_pattern, my_pattern, shown, steps_of }
import ./helpers/picture { click_pot }
import ./helpers/saved_bowls { lay_table }
import ./helpers/tabs { open_unwatched }

with test_tabs

test "three clacks that a stray click on the pot has replaced can be taken back" {
  set_time_limit(40m)
  tab = open_unwatched()
  tab.click("Hush")
  for _ in 0..3 {
    tab.press("j")
    wait(536ms)  // This is a quarter of a bar.
  }

  mine = "Spoons 1 5 9, Heel, Roll; 1.000 turns to a bar; Seed 6"
  expect shown(tab) == mine
  wait(3214ms)
  click_pot(tab)
  expect shown(tab) == "Spoons 5, Heel, Roll; 1.000 turns to a bar; Seed 6"
  tab.press("z")
  expect shown(tab) == mine
}

// All that a person can do on the page, and whether it sets a pattern of theirs aside.
table Deed      | sets_aside: Bool {
  hush          | true
  hush_key      | true
  teach         | true
  teach_key     | true
  next_tune     | true
  next_tune_key | true
  let_her_cook  | true
  choose_bowl   | true
  new_meter     | true
  reload        | true
  take_back     | true
  tap_key       | true
  tap_pad       | true
  tap_pot       | true
  same_meter    | false
  tick_step     | false
  sit_out       | false
  sit_out_key   | false
  slide_flame   | false
  nudge_flame   | false
  slide_tempo   | false
  choose_notch  | false
  next_seed     | false
  ladle         | false
  eat           | false
  switch_sound  | false
  read_help     | false
  look_away     | false
}

fn Deed.apply(self, tab: BrowserTab) {
  match self {
    :hush => tab.click("Hush")
    :hush_key => tab.press("h")
    :teach => tab.click("Teach her")
    :teach_key => tab.press("t")
    :next_tune => tab.click("Next tune")
    :next_tune_key => tab.press("n")
    :let_her_cook => tab.click("Let her cook")
    :choose_bowl => tab.click("Cook bowl 1 again")
    :new_meter => tab.click("15 steps")
    :reload => tab.reload()
    :take_back => tab.click("Take it back")
    :tap_key => tab.press("k")
    :tap_pad => tab.click("Tap: Heel")
    :tap_pot => click_pot(tab)
    :same_meter => tab.click("16 steps")
    :tick_step => tab.click("Heel on step 9")
    :sit_out => tab.click("Spoons sit out")
    :sit_out_key => tab.press("1")
    :slide_flame => tab.type("Flame", "77")
    :slide_tempo => tab.type("Tempo", "133")
    :nudge_flame => tab.press("up")
    :choose_notch => tab.click("A third of a turn to a bar")
    :next_seed => tab.click(css("button", showing: "Seed"))
    :ladle => tab.click("Ladle a bowl")
    :eat => tab.click("Eat bowl 1")
    :switch_sound => tab.click("Sound")
    :read_help => {
      tab.click("How to play")
      tab.click("Back to the soup")
    }
    :look_away => {
      tab.hide()
      tab.show()
    }
  }
}

// It has a roll on step 5, and a flame and a seed that no test chooses.
const in_the_bowl = Recipe {
  rhythm: Rhythm.written(rest, rest, "....x..........."),
  flame: 33,
  seed: 500,
}

type Pattern = mine | silent | hers | in_a_bowl

test "just the deeds that are meant to set a pattern aside do, and only if it's mine" {
  set_time_limit(40m)
  pattern = each(Pattern.mine, Pattern.silent, Pattern.hers, Pattern.in_a_bowl)
  tab = open_unwatched()
  tab.set_frame_rate(4)
  for deed in Deed.all {
    lay_table(tab, [in_the_bowl])
    tab.press("h")
    tab.click("Heel on step 2")
    earlier = shown(tab)
    tab.press("h")

    match pattern {
      :mine => tab.click("Spoons on step 3")
      :silent => {}
      :hers => tab.press("n")
      :in_a_bowl => tab.click("Roll on step 5")
    }

    tab.press("down")
    if deed is :tap_key | :tap_pad | :tap_pot { wait(3500ms) }
    expected = if pattern == :mine and deed.sets_aside { shown(tab) } else { earlier }
    deed.apply(tab)
    tab.press("z")
    expect (deed, shown(tab)) == (deed, expected)
    expect not tab.is_checked("Let her cook")
  }
}

test "until something has been set aside, the button is disabled and Z does nothing" {
  set_time_limit(5m)
  tab = open_tab("/")
  tab.press("z")
  expect tab.is_disabled("Take it back") and tab.is_checked("Let her cook")
  make_my_pattern(tab)
  tab.press("z")
  expect tab.is_disabled("Take it back") and shown(tab) == my_pattern
  expect tab.stored_keys(:local).is_empty()
}

test "my pattern outlasts all the tunes, hushes or reloads that follow it" {
  set_time_limit(40m)
  deed = each(Deed.next_tune, Deed.hush, Deed.let_her_cook, Deed.reload)
  tab = open_unwatched()
  make_my_pattern(tab)
  for _ in 0..3 {
    deed.apply(tab)
    wait(50ms)
  }

  expect shown(tab) != my_pattern and tab.is_enabled("Take it back")
  expect tab.is_checked("Let her cook") == (deed is :let_her_cook | :reload)
  tab.press("z")
  expect shown(tab) == my_pattern and not tab.is_checked("Let her cook")
}

test "a run of taps sets my pattern aside once, and two patterns of mine swap" {
  set_time_limit(40m)
  tab = open_unwatched()
  make_my_pattern(tab)
  click_pot(tab)
  wait(500ms)
  tab.press("f")
  tab.click("Take it back")
  expect shown(tab) == my_pattern
  tab.click("Take it back")
  expect shown(tab) == "Spoons 1, Heel 5, Roll; 0.500 turns to a bar; Seed 6"
}

test "a pattern that's in a bowl doesn't push out one that isn't" {
  set_time_limit(40m)
  tab = open_unwatched()
  make_my_pattern(tab)
  tab.set_frame_rate(5)
  wait(30s)
  tab.click("Ladle a bowl")
  tab.click("Roll on step 3")
  tab.click("Cook bowl 1 again")
  expect shown(tab) == my_pattern
  tab.click("Next tune")
  tab.click("Take it back")
  expect shown(tab) == "Spoons 1 3 4 9 16, Heel 1, Roll 3; 0.500 turns to a bar; Seed 6"
}

test "with two tabs, the pattern that was set aside last is kept, even by closing one" {
  set_time_limit(5m)
  (first, second) = (open_tab("/"), open_tab("/"))
  make_my_pattern(first)
  second.click("Roll on step 1")
  second.press("up")
  other = shown(second)
  first.click("Hush")
  second.click("Hush")
  first.click("Take it back")
  expect shown(first) == other

  // Switching Let her cook off, or closing a tab that has no pattern, sets nothing aside.
  first.click("Let her cook")
  make_my_pattern(second)
  second.close()
  first.click("Let her cook")
  open_tab("/").close()
  third = open_tab("/")
  expect third.is_visible("Le Reel de la soupe") and third.is_checked("Let her cook")
  third.press("z")
  expect shown(third) == my_pattern
}

test "my pattern can be taken back even if the browser can't save it" {
  set_time_limit(5m)
  tab = open_tab("/")
  tab.set_storage_full(true)
  make_my_pattern(tab)
  tab.click("Hush")
  expect tab.is_visible("Your changes couldn't be saved on this device.")
  tab.click("Take it back")
  expect shown(tab) == my_pattern
}

test "a pattern that's set aside keeps its tempo, and two of mine swap theirs" {
  set_time_limit(5m)
  deed = each(Deed.next_tune, Deed.let_her_cook, Deed.reload)
  tab = open_tab("/")
  make_my_pattern(tab)
  tab.type("Tempo", "80")
  deed.apply(tab)
  tab.click("Roll on step 2")
  tab.type("Tempo", "150")
  other = shown(tab)
  tab.press("z")
  expect shown(tab) == my_pattern and tab.value("Tempo") == "80"
  tab.press("z")
  expect shown(tab) == other and tab.value("Tempo") == "150"
}

test "the first tap after Take it back sets my pattern aside, however soon it comes" {
  set_time_limit(40m)
  tab = open_unwatched()
  make_my_pattern(tab)
  click_pot(tab)
  wait(300ms)
  tab.press("z")
  wait(300ms)
  tab.press("f")
  expect steps_of(tab, "Heel") == [5]

  // The second tap doesn't.
  tab.press("k")
  tab.press("z")
  expect shown(tab) == my_pattern
}
