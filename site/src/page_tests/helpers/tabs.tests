// Opening the page with a GPU, without which no time passes in the kitchen.
//
// Every test that does so begins with `set_time_limit(40m)`. The GPU is drawn in software, so just
// opening the page takes half of a test's usual 30 seconds, and the longest tests take many minutes
// on a busy machine. The limit is only there to stop one that's stuck. Stet takes it only as a
// literal in the test's own block, so it can't be set here, or given a name.
import test_tabs { BrowserTab, open_blank_tab, wait }

// Opens the page, and lets it draw its first frame, which is at the start of a phrase.
pub fn open_kitchen(width: Int = 950, height: Int = 676) -> BrowserTab {
  tab = open_blank_tab()
  tab.add_gpu()
  tab.resize(width, height)
  tab.visit("/")
  wait(17ms)
  tab
}

// Time passes in it, but nothing is drawn, which is much quicker.
pub fn open_unwatched(width: Int = 500, height: Int = 700) -> BrowserTab {
  tab = open_kitchen(width, height)
  tab.set_gpu_drawing(false)
  tab
}

// The same with a touch screen.
pub fn open_phone(width: Int, height: Int) -> BrowserTab {
  tab = open_blank_tab()
  tab.add_gpu()
  tab.add_touch_screen()
  tab.resize(width, height)
  tab.visit("/")
  tab.set_gpu_drawing(false)
  wait(17ms)
  tab
}

// Lets time pass without drawing, which is slow here, and then draws the last frames.
pub fn skip(tab: BrowserTab, time: Duration) {
  tab.set_gpu_drawing(false)
  tab.set_frame_rate(5)
  wait(max(time - 300ms, 0s))
  tab.set_frame_rate(60)
  wait(min(time, 300ms) - 20ms)
  tab.set_gpu_drawing(true)
  wait(20ms)
}
