// Her pattern, written out: a pad to tap each part on, a box for each step of the bar, and a switch
// that has the part sit out.
import widgets/shortcuts { KeyCaps }
import ./commands { key_for, switch_key_for, switch_label }
import ./instant { InstantButton }
import ./rhythm { Part, parts }
import ./session
import ./timing { Timing }

table title(part: Part) -> Str {
  :clack => "Spoons"
  :heel  => "Heel"
  else   => "Roll"
}

pub view Score() {
  <section class="score" aria-label="Her pattern">
    for part in parts { <Line part={part}/> }
    <Timing/>
  </section>
}

view Line(part: Part) {
  steps_per_beat = if session.rhythm.steps.size % 3 == 0 { 3 } else { 4 }
  sits_out = session.sitting_out.has(part)

  <div class="line" class.out={sits_out} data-part={part.name}>
    <InstantButton class="pad" aria-label="Tap: {title(part)}" on.press={commands.tap(part, value)}>
      {title(part)}
      <span class="wide-only"><KeyCaps keys={key_for(part)}/></span>
    </InstantButton>
    for number, step in session.rhythm.steps key number {
      <input
        type="checkbox"
        class="step"
        aria-label="{title(part)} on step {number + 1}"
        class.on-beat={number % steps_per_beat == 0}
        class.now={number == session.step_now}
        checked={step.has(part)}
        on.change={session.set_step(number, part, checked)}
      />
    }
    <label
      class="sit-out"
      data-tip={switch_label(part)}
      data-tip-keys={switch_key_for(part)}
      data-tip-side="right"
    >
      <input
        type="checkbox"
        role="switch"
        aria-label={switch_label(part)}
        checked={sits_out}
        disabled={session.is_listening}
        on.change={session.switch_part(part)}
      />
    </label>
  </div>
}
