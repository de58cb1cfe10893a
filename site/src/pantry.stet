// The shelf that the browser keeps, and the controls that would lose a pattern without it.
import storage
import ./frame_clock { Offset }
import ./pot { Pot }
import ./recipe { Recipe }
import ./rhythm { Part, StepCount, Tempo }
import ./session
import ./shelf { Shelf, is_mine }
import ./supper

live saved = storage.slot("shelf", Shelf {})
pub live is_empty = @saved.value.recipe is none

// A tap usually sets a pattern aside only after a pause. But one that's been taken back may have
// left the shelf, and a tap soon afterward would spoil it for good. So this is true from Take it
// back until the next tap, which then sets it aside with or without a pause.
var has_just_taken_back = false

// The browser sends this for a reload too, but not for a tab that's only hidden.
task set_aside_on_leaving {
  loop {
    await Window.wait_for(["pagehide"])
    set_aside()
  }
}

fn set_aside() {
  spec had = old session.state.kitchen.recipe
  claim (save called) == is_mine(had.rhythm, old supper.setting.row)
  claim before save(recipe, tempo) { recipe == had and tempo == old session.state.kitchen.tempo }

  if is_mine(session.state.kitchen.recipe.rhythm, supper.setting.row) {
    save(session.state.kitchen.recipe, session.state.kitchen.tempo)
  }
}

fn save(recipe: Recipe, tempo: Tempo) { @saved.set(Shelf { recipe, tempo }) }

pub fn take_back() {
  // It makes no mark and lets no time pass.
  claim never uses session.tap
  claim never uses Pot.knock
  claim never uses session.pass_time

  if @is_empty { return }
  (present, present_tempo, row) = (session.state.kitchen.recipe, session.tempo, supper.setting.row)
  (recipe, tempo) = @saved.change(it => it.take_back(present, present_tempo, row)) else return
  @has_just_taken_back = true
  session.start_over(recipe, tempo)
}

pub fn cook_again(recipe: Recipe, tempo: Tempo) {
  set_aside()
  session.start_over(recipe, tempo)
}

pub fn hush() {
  set_aside()
  session.hush()
}

pub fn begin_lesson() {
  set_aside()
  session.begin_lesson()
}

pub fn next_tune() {
  set_aside()
  session.next_tune()
}

pub fn set_meter(count: StepCount) {
  if count == session.rhythm.steps.size { return }
  if session.state.original is none { set_aside() }
  session.set_meter(count)
}

pub fn let_her_cook() {
  set_aside()
  session.let_her_cook()
}

// A tap outside a lesson. Returns whether she struck at once.
pub fn tap(part: Part, offset: Offset) -> Bool {
  if @has_just_taken_back or session.state.kitchen.has_paused(offset) { set_aside() }
  session.tap(part, offset)
}

// This follows every tap, in a lesson or not.
pub fn note_tap() { @has_just_taken_back = false }
