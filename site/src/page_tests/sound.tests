// The Sound button.
import test_tabs { role, wait }
import ../sounds { Sound }
import ../speaker { Loudspeaker }
import ./helpers/listener { Listener, sounds_so_far }
import ./helpers/tabs { open_unwatched }

with test_tabs

test "the sound switch silences her strokes, her humming and the answer to a tap"
    with Loudspeaker = Listener {} {
  set_time_limit(40m)
  tab = open_unwatched(500, 500)
  switch = role(:button, "Sound")
  expect tab.attribute(switch, "aria-pressed") == "true"
  wait(300ms)
  var heard: List<Sound> = [:stroke(:clack), :hum(4), :stroke(:roll)]
  expect sounds_so_far() == heard

  tab.click(switch)
  expect tab.attribute(switch, "aria-pressed") == "false"
  tab.press("f")
  wait(536ms)  // This is a quarter of a bar.
  expect sounds_so_far().size == heard.size

  // Nothing was saved up. The stray heel has spoiled the flower, so she no longer hums.
  tab.click(switch)
  tab.click("Tap: Heel")
  wait(268ms)
  heard += [:stroke(:heel), :stroke(:clack)]
  expect sounds_so_far() == heard
}
