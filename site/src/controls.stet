// The panel of controls, which is under the picture, or beside it on a sideways phone.
import icons { Icon }
import ./help { HelpButton }
import ./pantry
import ./recipe { highest_flame, lowest_flame }
import ./score { Score }
import ./session
import ./speaker
import ./supper
import ./tunes

// These flames are marked on the dial.
table Notch  | flame: Int | symbol: Str | label: Str {
  third      | 40         | "⅓"         | "A third of a turn to a bar"
  half       | 60         | "½"         | "Half a turn to a bar"
  two_thirds | 80         | "⅔"         | "Two thirds of a turn to a bar"
  whole      | 120        | "1"         | "One turn to a bar"
}

pub view Controls() {
  <div class="controls">
    <Score/>
    <FlameDial/>
    <Choices/>
  </div>
}

view FlameDial() {
  <section class="flame" aria-label="The flame">
    <header><Icon name={icons.flame}/><span class="speed">{session.speed}</span></header>
    <input
      type="range"
      aria-label="Flame"
      aria-valuetext={session.speed}
      min={lowest_flame}
      max={highest_flame}
      value={Int(session.flame)}
      on.input={session.set_flame(value)}
    />
    <div class="notches">
      for notch in Notch.all {
        <button
          class="ghost small"
          style.left="{F64(notch.flame - lowest_flame) * 100.0 / F64(highest_flame - lowest_flame)}%"
          aria-label={notch.label}
          aria-pressed={session.flame == notch.flame}
          on.click={session.set_flame(notch.flame)}
        >
          {notch.symbol}
        </button>
      }
    </div>
    <p class="verdict" role="status" class.in-flower={session.is_in_flower}>{session.status}</p>
  </section>
}

view Choices() {
  <section class="choices" aria-label="The tune">
    <header>
      <h1>{tunes.name_of(session.rhythm)}</h1>
      <button
        class="small"
        data-tip="Go back to the last pattern of your own"
        disabled={pantry.is_empty}
        on.click={pantry.take_back()}
      >
        <Icon name={icons.undo_2}/>"Take it back"
      </button>
    </header>
    <div class="row">
      <button class="small" on.click={pantry.next_tune()}>
        <Icon name={icons.music}/>"Next tune"
      </button>
      <button
        class="small"
        data-tip="Try other ornaments, and another curl to the petals"
        on.click={session.next_seed()}
      >
        <Icon name={icons.sprout}/>"Seed {session.seed}"
      </button>
      <button class="small" data-tip="Clear the pattern" on.click={pantry.hush()}>
        <Icon name={icons.eraser}/>"Hush"
      </button>
    </div>
    <div class="row">
      <button class="small primary" on.click={supper.ladle()}>
        <Icon name={icons.soup}/>"Ladle a bowl"
      </button>
      <label class="her-turn" data-tip="She picks the tunes and works the flame, until you do">
        <input
          type="checkbox"
          role="switch"
          checked={session.is_she_cooking}
          on.change={if checked { pantry.let_her_cook() } else { session.take_over() }}
        />
        "Let her cook"
      </label>
      <button
        class="small icon"
        aria-label="Sound"
        data-tip="Sound"
        aria-pressed={speaker.is_on}
        on.click={speaker.toggle()}
      >
        <Icon name={if speaker.is_on { icons.volume_2 } else { icons.volume_x }}/>
      </button>
      <HelpButton/>
    </div>
  </section>
}
