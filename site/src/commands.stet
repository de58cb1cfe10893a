// What the keys do, and what a tap or a press of Teach her does, however it was made.
import widgets/shortcuts { Command, Keys }
import ./frames
import ./pantry
import ./rhythm { Part }
import ./session
import ./sounds { Cue }
import ./speaker
import ./supper

pub type Action =
  | tap(Part)
  | switch_part(Part)
  | teach
  | nudge_flame(Int)
  | ladle
  | hush
  | next_tune
  | take_back

pub table key_for(part: Part) -> Keys {
  :clack => "j"
  :heel  => "f"
  else   => "k"
}

pub table switch_key_for(part: Part) -> Keys {
  :clack => "1"
  :heel  => "2"
  else   => "3"
}

pub table switch_label(part: Part) -> Str {
  :clack => "Spoons sit out"
  :heel  => "Heel sits out"
  else   => "Roll sits out"
}

fn switching(part: Part) -> Command<Action> {
  Command { id: :switch_part(part), label: "{switch_label(part)}", keys: switch_key_for(part) }
}

pub const all: List<Command<Action>> = [
  Command { id: :tap(:clack), label: "Clack the spoons, for peas", keys: key_for(:clack) },
  Command { id: :tap(:heel), label: "Drop a heel, for carrot", keys: key_for(:heel) },
  Command { id: :tap(:roll), label: "Roll down her fingers, for herbs", keys: key_for(:roll) },
  switching(:clack),
  switching(:heel),
  switching(:roll),
  Command { id: :teach, label: "Teach her a bar, or end it", keys: "t" },
  Command { id: :nudge_flame(1), label: "Turn the flame up", keys: "up" },
  Command { id: :nudge_flame(-1), label: "Turn the flame down", keys: "down" },
  Command { id: :ladle, label: "Ladle a bowl", keys: "b" },
  Command { id: :hush, label: "Hush", keys: "h" },
  Command { id: :next_tune, label: "Next tune", keys: "n" },
  Command { id: :take_back, label: "Take it back", keys: "z" },
]

// Only the flame follows a key that's held down.
pub fn run(chosen: Action, press: KeyEvent) {
  match chosen {
    :nudge_flame(change) => session.set_flame(session.flame + change)
    _ if press.repeat => return
    :tap(part) => tap(part, press.time_stamp)
    :switch_part(part) => session.switch_part(part)
    :teach => teach(press.time_stamp)
    :ladle => supper.ladle()
    :hush => pantry.hush()
    :next_tune => pantry.next_tune()
    :take_back => pantry.take_back()
  }
}

// `time` is when the tap landed, by the browser's clock. A lesson counts it in milliseconds, since
// her tempo isn't known yet. Otherwise it's counted in her ticks.
pub fn tap(part: Part, time: F64) {
  has_struck = if session.is_listening {
    session.hear(part, frames.whole_milliseconds(time))
  } else {
    pantry.tap(part, session.state.kitchen.offset_of(frames.seconds_after_latest(time)))
  }

  pantry.note_tap()
  if has_struck { sound_stroke(part) }
}

pub fn teach(time: F64) {
  if not session.is_listening { return pantry.begin_lesson() }
  struck = session.end_bar(frames.whole_milliseconds(time), frames.seconds_after_latest(time))
  for part in struck { sound_stroke(part) }
}

fn sound_stroke(part: Part) { speaker.play(Cue { sound: :stroke(part) }) }
