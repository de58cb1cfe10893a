// Reading the controls, and working them.
import test_tabs { BrowserTab, css }

// The steps that the page shows as played, in one part's line.
pub fn steps_of(tab: BrowserTab, part: Str) -> List<Int> {
  List.filled_by(16, k => k + 1).filter(number => tab.is_checked("{part} on step {number}"))
}

// The recipe that the page shows, as in "Spoons 1 4, Heel 1, Roll; 0.500 turns to a bar; Seed 6".
pub fn shown(tab: BrowserTab) -> Text {
  lines = [("clack", "Spoons"), ("heel", "Heel"), ("roll", "Roll")].map(((part, title)) => {
    var line: Text = title, number = 0, left = tab.count(css("[data-part={part}] .step:checked"))
    while left > 0 {
      number += 1
      if tab.is_checked("{title} on step {number}") {
        line += " {number}"
        left -= 1
      }
    }

    line
  })

  speed = tab.texts(css(".speed"))[0]
  "{lines.join(", ")}; {speed}; {tab.texts(css("button", showing: "Seed"))[0]}"
}

pub const switches = ["Spoons sit out", "Heel sits out", "Roll sits out"]

// The keys of the switches that are on, as in "13".
pub fn sitting_out(tab: BrowserTab) -> Text {
  [1, 2, 3].filter(key => tab.is_checked(switches[key - 1])).map(key => "{key}").join("")
}

// A pattern that each meter writes differently, as `shown` gives it.
pub const pattern_q = "Spoons 1 3 4 9 16, Heel 1, Roll; 0.500 turns to a bar; Seed 6"

pub fn make_q(tab: BrowserTab) {
  tab.click("Hush")
  for number in [1, 3, 4, 9, 16] { tab.click("Spoons on step {number}") }
  tab.click("Heel on step 1")
  tab.click("Half a turn to a bar")
}
