// How she keeps time.
import ./commands
import ./instant { InstantButton }
import ./pantry
import ./rhythm { fastest_tempo, slowest_tempo, step_counts }
import ./session

pub view Timing() {
  <div class="timing">
    <InstantButton
      class="small teach"
      class.primary={session.is_listening}
      on.press={commands.teach(value)}
    >
      if session.is_listening { "That’s my bar" } else { "Teach her" }
    </InstantButton>
    <div class="segmented" role="group" aria-label="Meter" data-tip="Steps to the bar">
      for count in step_counts {
        <button
          class="small"
          aria-label="{count} steps"
          aria-pressed={session.rhythm.steps.size == count}
          on.click={pantry.set_meter(count)}
        >
          "{count}"
        </button>
      }
    </div>
    <div class="tempo">
      <span>"Tempo {session.tempo}"</span>
      <input
        type="range"
        aria-label="Tempo"
        min={slowest_tempo}
        max={fastest_tempo}
        value={session.tempo}
        on.input={session.set_tempo(value)}
      />
    </div>
  </div>
}
