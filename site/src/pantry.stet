// The shelf that the browser keeps, and the controls that would lose a pattern without it.
import storage
import ./kitchen { Offset }
import ./recipe { Recipe }
import ./rhythm { Part }
import ./session
import ./shelf { Shelf, is_mine }
import ./supper

live saved = storage.slot("shelf", Shelf {})
pub live is_empty = @saved.value.recipe is none

// The browser sends this for a reload too, but not for a tab that's only hidden.
task set_aside_on_leaving {
  loop {
    await Window.wait_for(["pagehide"])
    set_aside()
  }
}

fn set_aside() {
  spec had = old session.kitchen.recipe
  claim (save called) == is_mine(had.rhythm, old supper.setting.row)
  claim before save(recipe) { recipe == had }

  if is_mine(session.kitchen.recipe.rhythm, supper.setting.row) { save(session.kitchen.recipe) }
}

fn save(recipe: Recipe) { @saved.set(Shelf { recipe }) }

pub fn take_back() {
  // It makes no mark and lets no time pass.
  claim never uses session.tap
  claim never uses session.pass_time

  if @is_empty { return }
  (present, row) = (session.kitchen.recipe, supper.setting.row)
  if @saved.change(it => it.take_back(present, row)) is some(recipe) { session.cook(recipe) }
}

pub fn cook_again(recipe: Recipe) {
  set_aside()
  session.cook(recipe)
}

pub fn hush() {
  set_aside()
  session.hush()
}

pub fn next_tune() {
  set_aside()
  session.next_tune()
}

pub fn let_her_cook(is_allowed: Bool) {
  if is_allowed { set_aside() }
  session.let_her_cook(is_allowed)
}

// Returns whether she struck at once.
pub fn tap(part: Part, offset: Offset) -> Bool {
  if session.kitchen.has_paused(offset) { set_aside() }
  session.tap(part, offset)
}
