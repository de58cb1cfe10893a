import shading { vec2 }
import test_tabs { BrowserTab, css, wait }
import ./looking { layout_of, open_kitchen, touch_at }

with test_tabs

// The recipe that the page shows, as in "Spoons 1 4, Heel 1, Roll; 0.500 turns to a bar; Seed 6".
fn shown(tab: BrowserTab) -> Text {
  lines = [("clack", "Spoons"), ("heel", "Heel"), ("roll", "Roll")].map(((part, title)) => {
    var line: Text = title, number = 0, left = tab.count(css("[data-part={part}] :checked"))
    while left > 0 {
      number += 1
      if tab.is_checked("{title} on step {number}") {
        line += " {number}"
        left -= 1
      }
    }

    line
  })

  speed = tab.texts(css(".speed"))[0]
  "{lines.join(", ")}; {speed}; {tab.texts(css("button", showing: "Seed"))[0]}"
}

// Time passes in it, but nothing is drawn, which is much quicker.
fn open_unwatched() -> BrowserTab {
  tab = open_kitchen(500, 700)
  tab.set_gpu_drawing(false)
  tab
}

fn click_pot(tab: BrowserTab) { touch_at(tab, layout_of(tab).pot, vec2(0, 0)) }

test "three clacks that a stray click on the pot has replaced can be taken back" {
  set_time_limit(40m)
  tab = open_unwatched()
  tab.click("Hush")
  for _ in 0..3 {
    tab.press("j")
    wait(536ms)  // This is a quarter of a bar.
  }

  mine = "Spoons 1 5 9, Heel, Roll; 1.000 turns to a bar; Seed 6"
  expect shown(tab) == mine
  wait(3214ms)
  click_pot(tab)
  expect shown(tab) == "Spoons 5, Heel, Roll; 1.000 turns to a bar; Seed 6"
  tab.press("z")
  expect shown(tab) == mine
}
