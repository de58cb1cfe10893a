// How to play.
import icons { Icon }
import widgets/dialog
import widgets/shortcuts
import ./commands

pub view HelpButton() {
  var is_open = false

  <button
    class="small icon"
    aria-label="How to play"
    data-tip="How to play"
    on.click={@is_open = true}
  >
    <Icon name={icons.info}/>
  </button>
  if @is_open {
    <dialog.Dialog aria-label="Pea Soup Reel" on.close={@is_open = false}>
      <div class="stack">
        <h2 tabindex="-1" autofocus>"Pea Soup Reel"</h2>
        <p>
          "Each clack of Grand-maman’s spoons brings up peas, each heel carrot, and each roll herbs. "
          "The barley comes from grace notes of her own. The current does the rest."
        </p>
        <p>
          <strong>"Tap her a pattern"</strong>
          " on the pads or the keys, or on her spoons, feet and open hand. She keeps it up. "
          "After a pause, your next tap begins that part afresh."
        </p>
        <p>
          <strong>"Teach her a bar"</strong>
          " at your own speed. Press Teach her, play one bar of 1½ to 4 seconds, and press again "
          "where the next would begin. She takes your tempo, and comes in on your beat."
        </p>
        <p>
          <strong>"Set her tempo and meter."</strong>
          " The Tempo slider hurries or slows her, and the soup keeps pace. Beside it, choose 12, "
          "15 or 16 steps to the bar, and each stroke moves to the nearest."
        </p>
        <p>
          <strong>"Let a part sit out"</strong>
          " with the switch at the end of its line. She goes on with the others, and keeps its "
          "steps for when you switch it back. Tapping the part "
          "also brings it back, but may begin it afresh."
        </p>
        <p>
          <strong>"Work the flame"</strong>
          " until the soup turns once to a bar, and wait. Then try half that speed."
        </p>
        <p>
          <strong>"Ladle out your favourites."</strong>
          " Choose a bowl, and she’ll cook it again."
        </p>
        <p>
          <strong>"Lost your pattern?"</strong>
          " She sets the last one of your own aside, so you can take it back."
        </p>
        <shortcuts.Sheet commands={commands.all}/>
        <button class="primary" on.click={@is_open = false}>"Back to the soup"</button>
      </div>
    </dialog.Dialog>
  }
}
