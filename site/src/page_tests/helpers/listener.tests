// Hearing the page, in a test that says `with Loudspeaker = Listener {}`.
import test_tabs { wait }
import ../../rhythm { Voice }
import ../../sounds { Cue, Sound }
import ../../speaker { Loudspeaker }

pub data Listener {}

pub Listener is Loudspeaker {
  fn emit(self, _cue: Cue) {}
}

pub fn sounds_so_far() -> List<Sound> { Loudspeaker.emit.calls.map(call => call.args.cue.sound) }

// The strokes that she sounds while so much time passes.
pub fn strokes_in(time: Duration) -> List<Voice> {
  before = sounds_so_far().size
  wait(time)
  sounds_so_far()[before..].filter_map(sound => if sound is :stroke(voice) { voice } else { none })
}
