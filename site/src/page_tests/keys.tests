// What each key does, and what it does when it's held.
import test_tabs { BrowserTab, css, open_tab, wait }
import ./helpers/panel { resting, steps_of }
import ./helpers/tabs { open_unwatched }

with test_tabs

// The tune, the speed, the strokes of each part and the number of full bowls.
fn summary(tab: BrowserTab) -> Text {
  strokes =
    ["clack", "heel", "roll"].map(part => "{tab.count(css("[data-part={part}] .step:checked"))}")
  speed = tab.texts(css(".speed"))[0].replace(" turns to a bar", "")
  "{tab.texts(css("h1"))[0]}, {speed}, {strokes.join("+")}, {tab.count(css(".bowl"))}"
}

test "each key does what How to play says, and nothing else" {
  set_time_limit(5m)
  tab = open_tab("/")
  for (key, outcome) in [
    ("b", "Le Reel de la soupe, 1.000, 8+4+4, 1"),
    ("n", "La Marguerite, 1.000, 8+8+0, 1"),
    ("up", "La Marguerite, 1.008, 8+8+0, 1"),
    ("j", "A tune of your own, 1.008, 1+8+0, 1"),
    ("f", "A tune of your own, 1.008, 1+1+0, 1"),
    ("k", "A tune of your own, 1.008, 1+1+1, 1"),
    ("h", "A tune of your own, 1.008, 0+0+0, 1"),
    ("down", "A tune of your own, 1.000, 0+0+0, 1"),
    ("z", "A tune of your own, 1.008, 1+1+1, 1"),
    ("t", "A tune of your own, 1.008, 0+0+0, 1"),
  ] {
    tab.press(key)
    expect (key, summary(tab)) == (key, outcome)
  }
}

test "the flame follows a key that's held down" {
  set_time_limit(5m)
  (key, first, second) = each(("up", "1.008", "1.017"), ("down", "0.992", "0.983"))
  tab = open_tab("/")
  tab.key_down(key)
  expect tab.is_visible("{first} turns to a bar")
  tab.key_repeat(key)
  expect tab.is_visible("{second} turns to a bar")
}

test "no other key repeats" {
  set_time_limit(5m)
  tab = open_tab("/")
  for key in ["b", "n", "j", "f", "k", "h", "z", "t"] {
    tab.key_down(key)

    // Whichever key it is, a second press would now change something.
    tab.click("Hush")
    tab.click("Roll on step 2")
    tab.click("Roll on step 3")
    if key == "z" { tab.click("Roll on step 4") }
    before = summary(tab)
    tab.key_repeat(key)
    expect (key, summary(tab)) == (key, before)
    tab.key_up(key)
  }
}

test "holding J for a bar teaches her one step, and holding B fills one more bowl" {
  set_time_limit(40m)
  tab = open_unwatched(500, 500)
  tab.press("b")
  tab.press("h")
  expect tab.is_visible(resting)
  for key in ["j", "b"] {
    tab.key_down(key)
    for _ in 0..8 {
      wait(268ms)  // This is an eighth of a bar.
      tab.key_repeat(key)
    }

    tab.key_up(key)
  }

  expect steps_of(tab, "Spoons") == [1] and tab.count(css(".bowl")) == 2
}
