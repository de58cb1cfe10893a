// Teaching her a bar.
import test_tabs { BrowserTab, css, open_tab, wait }
import ../sounds { Sound }
import ../speaker { Loudspeaker }
import ./helpers/listener { Listener, sounds_so_far }
import ./helpers/panel { lining_up, make_my_pattern, my_pattern, reel_steps, resting, shown }
import ./helpers/saved_bowls { saved_row }
import ./helpers/tabs { open_unwatched }

with test_tabs

const asking = "She’s listening. Play one bar."
const asking_again = "A bar lasts 1½ to 4 seconds. Try again."

table button_for(key: Str) -> Str {
  "j"  => "Tap: Spoons"
  "f"  => "Tap: Heel"
  "k"  => "Tap: Roll"
  else => "That’s my bar"
}

// Presses each key, or else its button, so many milliseconds from now.
fn play(tab: BrowserTab, presses: [(Str, Int)], by_pointer: Bool = false) {
  var now = 0
  for (key, time) in presses {
    wait(Duration.from_ms(time - now))
    now = time
    if by_pointer { tab.click(button_for(key)) } else { tab.press(key) }
  }
}

// The pattern and the tempo, as in "Spoons 1 4, Heel 1, Roll at 100".
fn learned(tab: BrowserTab) -> Text { "{shown(tab).cut(';').0} at {tab.value("Tempo")}" }

// What the page says, and then what the button does.
fn says(tab: BrowserTab) -> List<Text> { tab.texts(css(".verdict")) + tab.texts(css(".teach")) }

const my_bar: [(Str, Int); 6] = [
  ("j", 0), ("f", 10), ("j", 470), ("j", 880), ("f", 1230), ("k", 1780),
]

test "she answers each tap of my bar, comes in on my beat, and grows its flower"
    with Loudspeaker = Listener {} {
  set_time_limit(40m)
  tab = open_unwatched()
  tab.press("t")
  expect says(tab) == [asking, "That’s my bar"] and not tab.is_checked("Let her cook")
  tab.set_frame_rate(5)
  wait(1s)
  tab.set_frame_rate(60)
  play(tab, my_bar)
  var heard: List<Sound> = [
    :stroke(:clack), :stroke(:heel), :stroke(:clack), :stroke(:clack), :stroke(:heel),
    :stroke(:roll),
  ]
  expect sounds_so_far() == heard

  // The bowl shows which marks are newer than the last of her own.
  tab.press("b")
  marks = saved_row(tab).bowls[0]?.marks else panic("the bowl is empty")
  expect marks.filter(mark => mark.age < 250).map(mark => Sound.stroke(mark.beat.voice)) == heard

  play(tab, [("t", 620)])
  expect learned(tab) == "Spoons 1 4 7, Heel 1 9, Roll 13 at 100"
  expect says(tab) == [lining_up, "Teach her"]
  heard += [:stroke(:clack), :stroke(:heel)]
  wait(449ms)
  expect sounds_so_far() == heard
  wait(18ms)  // The next clack is due at 450, and this is one frame later.
  expect sounds_so_far() == heard + [:stroke(:clack)]

  tab.set_frame_rate(5)
  wait(20s)
  expect tab.is_visible(lining_up)
  wait(1533ms)
  expect tab.is_visible("A rosette of 5 petals!")
}

test "she learns the same at five frames a second, and from the pads and the button" {
  set_time_limit(40m)
  (frames_per_second, by_pointer) = each((5, false), (10, true))
  tab = open_unwatched()
  tab.set_frame_rate(frames_per_second)
  if by_pointer { tab.click("Teach her") } else { tab.press("t") }
  wait(1s)
  play(tab, my_bar[..] + [("t", 2400)], by_pointer: by_pointer)
  expect learned(tab) == "Spoons 1 4 7, Heel 1 9, Roll 13 at 100"
}

test "she doesn't repeat a clack that I've only just played, and my next tap adds to the jig"
    with Loudspeaker = Listener {} {
  set_time_limit(40m)
  tab = open_unwatched()
  tab.set_frame_rate(10)
  tab.click("12 steps")
  tab.press("t")
  play(tab, [("j", 0), ("j", 340), ("j", 500), ("j", 1010), ("j", 1960)])
  before = sounds_so_far().size
  play(tab, [("t", 40)])
  expect learned(tab) == "Spoons 1 3 4 7, Heel, Roll at 120"
  wait(300ms)
  expect sounds_so_far().size == before
  play(tab, [("j", 1200)])
  expect learned(tab) == "Spoons 1 3 4 7 10, Heel, Roll at 120"

  // That tap set nothing aside, so the shelf still has what the lesson's first press put there.
  tab.press("z")
  expect tab.value("Tempo") == "112"
}

test "a press between two frames begins her phrase when it lands" {
  set_time_limit(40m)
  tab = open_unwatched()

  // A wait would end with a frame of its own, so the GPU is taken away.
  tab.lose_gpu()
  play(tab, [("t", 0), ("j", 0), ("t", 2000), ("k", 2000)])
  expect learned(tab) == "Spoons 1, Heel, Roll 1 at 120"
}

test "she forgets a bar that's too short or too long, and listens again" {
  set_time_limit(5m)
  tab = open_tab("/")
  play(tab, [("t", 0), ("j", 0), ("t", 1400)])
  expect says(tab) == [asking_again, "That’s my bar"]
    and learned(tab) == "Spoons, Heel, Roll at 112"
  tab.press("k")
  wait(3900ms)
  expect says(tab) == [asking, "That’s my bar"]
  wait(200ms)
  expect says(tab) == [asking_again, "That’s my bar"]
  play(tab, [("f", 0), ("t", 3000)])
  expect learned(tab) == "Spoons, Heel 1, Roll at 80"

  for (length, tempo) in [(1502, 160), (3990, 60), (1500, 160), (4000, 60)] {
    play(tab, [("t", 0), ("j", 0), ("t", length)])
    expect learned(tab) == "Spoons 1, Heel, Roll at {tempo}"
  }

  play(tab, [("t", 0), ("t", 0)])
  expect says(tab) == [resting, "Teach her"]
  play(tab, [("t", 0), ("j", 0), ("t", 4100)])
  expect says(tab) == [resting, "Teach her"] and learned(tab) == "Spoons, Heel, Roll at 60"
}

test "she waits as long as it takes for my first tap" {
  set_time_limit(5m)
  tab = open_tab("/")
  tab.press("t")
  wait(1m)
  expect says(tab) == [asking, "That’s my bar"]
}

test "a lesson sets my pattern aside with its tempo, and Next tune ends it" {
  set_time_limit(5m)
  tab = open_tab("/")
  make_my_pattern(tab)
  tab.type("Tempo", "80")
  play(tab, [("t", 0), ("j", 0), ("n", 0)])
  expect tab.is_visible("Le Reel de la soupe") and tab.value("Tempo") == "80"
  expect tab.is_visible("Teach her")
  tab.type("Tempo", "150")
  tab.press("z")
  expect shown(tab) == my_pattern and tab.value("Tempo") == "80"
}

test "six controls end a lesson with nothing learned, and then act as usual" {
  set_time_limit(10m)
  tab = open_tab("/")
  tab.click("Ladle a bowl")
  make_my_pattern(tab)
  tab.type("Tempo", "80")
  for (control, outcome) in [
    ("Hush", "Spoons, Heel, Roll at 80"),
    ("Next tune", "{reel_steps} at 80"),
    ("Cook bowl 1 again", "{reel_steps} at 112"),
    ("Take it back", "Spoons 1 3 4 9 16, Heel 1, Roll at 80"),
    ("Heel on step 2", "Spoons, Heel 2, Roll at 80"),
    ("Let her cook", "Spoons, Heel, Roll at 112"),
  ] {
    play(tab, [("t", 0), ("k", 0)])
    wait(2s)
    tab.click(control)
    wait(3s)
    expect (control, learned(tab)) == (control, outcome)
    expect tab.is_visible("Teach her") and not tab.is_visible(asking_again)
  }
}

test "the others leave it going, and she learns in the meter that's chosen by then" {
  set_time_limit(5m)
  tab = open_tab("/")
  play(tab, [("t", 0), ("j", 0), ("f", 1000), ("z", 1000), ("up", 1000)])
  tab.type("Tempo", "70")
  for control in [
    "Seed 6",
    "Half a turn to a bar",
    "Ladle a bowl",
    "Eat bowl 1",
    "Sound",
    "How to play",
    "Back to the soup",
    "12 steps",
  ] {
    tab.click(control)
    expect (control, says(tab)) == (control, [asking, "That’s my bar"])
  }

  play(tab, [("t", 1000)])
  expect shown(tab) == "Spoons 1, Heel 7, Roll; 0.500 turns to a bar; Seed 7"
  expect tab.value("Tempo") == "120"

  // What she has learned is the original for the next meter.
  tab.click("16 steps")
  expect learned(tab) == "Spoons 1, Heel 9, Roll at 120"
}

test "after Take it back and a lesson, adding to my bar doesn't push out what was set aside" {
  set_time_limit(5m)
  tab = open_tab("/")
  make_my_pattern(tab)
  play(tab, [("h", 0), ("z", 0), ("t", 0), ("j", 0), ("t", 2000), ("k", 2000), ("z", 2000)])
  expect shown(tab) == my_pattern
}

test "a finger, Space or Enter counts once, from when it lands and not when it's lifted" {
  set_time_limit(10m)
  lands = each("finger", "space", "enter")
  tab = open_tab("/")
  for (control, held) in [("Teach her", 100), ("Tap: Heel", 2000), ("That’s my bar", 500)] {
    if lands == "finger" {
      tab.finger_down(control, 10.0, 10.0)
      wait(Duration.from_ms(held))
      tab.finger_up()
    } else {
      tab.focus(control)
      tab.key_down(lands)
      wait(Duration.from_ms(held))
      tab.key_repeat(lands)
      tab.key_up(lands)
    }
  }

  expect learned(tab) == "Spoons, Heel 1, Roll at 120" and tab.is_visible("Teach her")
}
