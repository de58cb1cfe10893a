// How she keeps time.
import ./rhythm { fastest_tempo, slowest_tempo }
import ./session

pub view Timing() {
  <div class="timing">
    <div class="tempo">
      <span>"Tempo {session.tempo}"</span>
      <input
        type="range"
        aria-label="Tempo"
        min={slowest_tempo}
        max={fastest_tempo}
        value={session.tempo}
        on.input={session.set_tempo(value)}
      />
    </div>
  </div>
}
