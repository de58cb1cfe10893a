// Reading the controls, and working them.
import test_tabs { BrowserTab, css }

pub const resting = "She’s resting. Tap her a pattern."
pub const lining_up = "The beats are lining up…"

// The steps of her first tune, and then its whole recipe, as `shown` gives it.
pub const reel_steps = "Spoons 1 3 5 7 9 11 13 15, Heel 1 5 9 13, Roll 3 7 11 15"
pub const reel = "{reel_steps}; 1.000 turns to a bar; Seed 6"

pub fn press_all(tab: BrowserTab, keys: [Str]) {
  for key in keys { tab.press(key) }
}

// The steps that the page shows as played, in the line with this title. Each question is slow, so
// it stops at the last of them.
pub fn steps_of(tab: BrowserTab, title: Str) -> List<Int> {
  played = tab.count(css("[aria-label^='{title} on step']:checked"))
  var steps = List<Int>(), number = 0
  while steps.size < played {
    number += 1
    if tab.is_checked("{title} on step {number}") { steps.push(number) }
  }

  steps
}

// The label of the box that she's on, in the heel's line.
pub fn step_now(tab: BrowserTab) -> Text? {
  tab.attribute(css("[data-part=heel] .now"), "aria-label")
}

// The recipe that the page shows, as in "Spoons 1 4, Heel 1, Roll; 0.500 turns to a bar; Seed 6".
pub fn shown(tab: BrowserTab) -> Text {
  lines = ["Spoons", "Heel", "Roll"].map(title => {
    title + steps_of(tab, title).map(number => " {number}").join("")
  })

  speed = tab.texts(css(".speed"))[0]
  "{lines.join(", ")}; {speed}; {tab.texts(css("button", showing: "Seed"))[0]}"
}

pub const switches = ["Spoons sit out", "Heel sits out", "Roll sits out"]

// The keys of the switches that are on, as in "13".
pub fn sitting_out(tab: BrowserTab) -> Text {
  [1, 2, 3].filter(key => tab.is_checked(switches[key - 1])).map(key => "{key}").join("")
}

// A pattern that each meter writes differently, as `shown` gives it.
pub const my_pattern = "Spoons 1 3 4 9 16, Heel 1, Roll; 0.500 turns to a bar; Seed 6"

pub fn make_my_pattern(tab: BrowserTab) {
  tab.click("Hush")
  for number in [1, 3, 4, 9, 16] { tab.click("Spoons on step {number}") }
  tab.click("Heel on step 1")
  tab.click("Half a turn to a bar")
}
