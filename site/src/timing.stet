// How she keeps time.
import ./commands
import ./pantry
import ./rhythm { fastest_tempo, slowest_tempo, step_counts }
import ./session

pub view Timing() {
  <div class="timing">
    // As on a pad, a press counts when it lands.
    <div class="instant">
      <button
        class="small teach"
        class.primary={session.is_listening}
        on.pointerdown={if commands.lands_on_button(event) { commands.teach(event.time_stamp) }}
        on.keydown={if commands.takes_as_click(event) { commands.teach(event.time_stamp) }}
        on.click={if event.click_count == 0 { commands.teach(event.time_stamp) }}
      >
        if session.is_listening { "That’s my bar" } else { "Teach her" }
      </button>
    </div>
    <div class="segmented" role="group" aria-label="Meter" data-tip="Steps to the bar">
      for count in step_counts {
        <button
          class="small"
          aria-label="{count} steps"
          aria-pressed={session.rhythm.steps.size == count}
          on.click={pantry.set_meter(count)}
        >
          "{count}"
        </button>
      }
    </div>
    <div class="tempo">
      <span>"Tempo {session.tempo}"</span>
      <input
        type="range"
        aria-label="Tempo"
        min={slowest_tempo}
        max={fastest_tempo}
        value={session.tempo}
        on.input={session.set_tempo(value)}
      />
    </div>
  </div>
}
