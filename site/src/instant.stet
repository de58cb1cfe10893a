// A button that acts as a press lands on it, and not when it's lifted, so that it can keep time.

// A finger may miss it by this many pixels, so that one between two pads still plays.
const near_miss = 3.0

// `on.press` is given the time at which the press landed, in the browser's milliseconds.
pub view InstantButton(children: view(), on.press: F64, ...button) {
  // The wrapper keeps a near miss from scrolling the page. It reaches a pixel farther, since a
  // browser rounds its edges.
  reach = near_miss + 1.0

  <div class="instant" style.padding="{reach}px" style.margin="{-reach}px">
    <button
      ...
      on.pointerdown={if lands_on_button(event) { on.press(event.time_stamp) }}
      on.keydown={if takes_as_click(event) { on.press(event.time_stamp) }}
      on.click={if is_from_screen_reader(event) { on.press(event.time_stamp) }}
    >
      children()
    </button>
  </div>
}

// A browser also hands a button the touches that land farther off, where they may scroll the page.
fn lands_on_button(press: PointerEvent) -> Bool {
  press.button == 0
    and -near_miss <= press.x <= press.width + near_miss
    and -near_miss <= press.y <= press.height + near_miss
}

// A button clicks only when Space is let go, which is too late for a beat, and it clicks again as
// Enter repeats. So this takes over both keys, and says whether one has just landed.
fn takes_as_click(press: KeyEvent) -> Bool {
  if press.key is not " " | "Enter" { return false }
  press.prevent_default()
  not press.repeat
}

// Any other click follows a press that has been counted already.
fn is_from_screen_reader(click: PointerEvent) -> Bool { click.click_count == 0 }
