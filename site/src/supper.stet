// The bowls on the page: the row that the browser keeps, and the buttons that lie over it.
import browser
import icons { Icon }
import storage
import widgets/floating { Placement }
import widgets/toasts
import ./bowls { Ladling, Setting }
import ./layout { Layout }
import ./pantry
import ./pot { Pot }
import ./servings { BowlNumber, Row, Serving, bowl_count }
import ./session
import ./tunes

const ladling_seconds = 1.6
const no_room = "Every bowl is full. Eat one to make room."

live row = storage.slot("bowls", Row(), on.outside_change: put_down_if_empty())
var ladlings: List<Ladling> = []
var admired: BowlNumber? = none

// An empty bowl has no button, so nothing would put it down.
tested claim if @admired is some(number) { @row.value.bowls[number] is not none }

pub live setting = Setting { row: @row.value, ladlings: @ladlings, admired: @admired }

pub fn pass_time(seconds: F64) {
  if @ladlings.is_empty() { return }
  for edit ladling in @ladlings { ladling.progress += F32(seconds / ladling_seconds) }
  @ladlings.retain(ladling => ladling.progress < 1)
}

pub fn ladle() {
  // It makes no mark and lets no time pass.
  claim never uses session.tap
  claim never uses Pot.knock
  claim never uses session.pass_time

  serving = Serving(session.state.kitchen.pot, session.state.kitchen.played(), session.tempo)
  if not serve(serving) { toasts.show(no_room) }
}

// Returns false if every bowl is full.
fn serve(serving: Serving, wanted: BowlNumber = 0) -> Bool {
  bowl = @row.change(it => it.serve(serving, wanted)) else return false
  @ladlings.push(Ladling { bowl })
  true
}

action eat(number: BowlNumber) {
  overlap if running

  eaten = @row.change(it => it.eat(number)) else return
  @ladlings.retain(ladling => ladling.bowl != number)
  put_down_if_empty()
  if not await toasts.show_with_button("Miam! That was bowl {number + 1}.", "Undo") { return }

  // The table may have filled meanwhile. Then the offer stands until it's taken or dismissed.
  while not serve(eaten, wanted: number) {
    if not await toasts.show_with_button(no_room, "Put bowl {number + 1} back", duration: 0s) {
      return
    }
  }
}

fn put_down(number: BowlNumber) {
  if @admired == number { @admired = none }
}

fn put_down_if_empty() {
  if @admired is some(number) and @row.value.bowls[number] is none { @admired = none }
}

// A finger leaves the focus on a button too, but only the keyboard's is visible.
fn is_focus_visible() -> Bool { document.active_element?.matches(":focus-visible") == true }

// A bowl's tooltip leaves room for an Eat button that's beneath it.
pub fn tip_placement(layout: Layout) -> Placement {
  usual = Placement { align: :center }
  if @admired is none { return usual }
  Placement { ..usual, gap: max(usual.gap, layout.eat_buttons.beneath) }
}

pub view BowlButtons(layout: Layout) {
  for number in 0..bowl_count {
    serving = @row.value.bowls[number] else continue
    (bowl, button) = (layout.bowl_in_picture(number), layout.eat_button_in_bowl(number))

    <div class="bowl" style.left="{bowl.left}%" style.top="{bowl.top}%" style.width="{bowl.width}%">
      <button
        class="plain again"
        aria-label="Cook bowl {number + 1} again"
        data-tip="Cook this again: {tunes.name_of(serving.recipe.rhythm)}, {serving.recipe.speed()}, seed {serving.recipe.seed}, tempo {serving.tempo}"
        data-tip-side="bottom"
        on.click={pantry.cook_again(serving.recipe, serving.tempo)}
        on.pointerenter={@admired = number}
        on.pointerleave={put_down(number)}
        on.focus={if is_focus_visible() { @admired = number }}
        on.blur={put_down(number)}
      ></button>
      <button
        class="eat"
        class.on-rim={layout.eat_buttons.are_on_rims}
        style.left="{button.left}%"
        style.top="{button.top}%"
        style.width="{button.width}%"
        aria-label="Eat bowl {number + 1}"
        data-tip="Eat it"
        on.click={eat(number)}
      >
        <Icon name={icons.utensils}/>
      </button>
    </div>
  }
}
