// Why there are flowers. No code arranges one: these are proofs about what the pot comes to hold
// when it's left to simmer under one recipe. A `history` is a pot as it was at each tick in turn.
import ./pot { Mark, Pot, carry, follows, journey, turn }
import ./recipe { Flame, Recipe, matching_flame }
import ./rhythm { ticks_per_bar }

// Nobody has tapped, or changed the recipe. The pot may have held anything at the start.
spec fn is_left_alone(history: [Pot], recipe: Recipe) -> Bool {
  history.size > 0 and every k in 1..history.size { follows(history[k - 1], history[k], recipe) }
}

// It has been left alone for long enough to carry a mark from the spot to the middle.
spec fn has_settled(history: [Pot], recipe: Recipe) -> Bool {
  is_left_alone(history, recipe) and (history.size - 1) * recipe.flame >= journey
}

// The same rhythm, flame and seed give the same flower, whatever was in the pot before. The flower
// turns, so the two pots are compared at the same moment of her phrase.
pub proof fn same_recipe_gives_same_flower(a: [Pot], b: [Pot], recipe: Recipe) {
  require has_settled(a, recipe) and has_settled(b, recipe)
  require a[a.size - 1].tick == b[b.size - 1].tick
  claim a[a.size - 1].marks == b[b.size - 1].marks

  new_marks_agree(a, a.size - 1, b, b.size - 1, recipe, min(a.size, b.size) - 1)
}

// At one turn to a bar, two marks lie on the same spoke just if they're the same beat of the bar.
pub proof fn beats_line_up(history: [Pot], recipe: Recipe, a: Mark, b: Mark) {
  require has_settled(history, recipe) and recipe.flame == matching_flame
  require history[history.size - 1].marks.has(a) and history[history.size - 1].marks.has(b)
  claim (a.carried % turn == b.carried % turn) == (a.beat.tick == b.beat.tick)

  new_marks_keep_pace(history, recipe, history.size - 1)
}

// At half that speed, one beat's marks take turns to lie on two opposite spokes.
pub proof fn petals_double(history: [Pot], recipe: Recipe, a: Mark, b: Mark, bars_apart: Size) {
  require has_settled(history, recipe) and recipe.flame * 2 == matching_flame
  require history[history.size - 1].marks.has(a) and history[history.size - 1].marks.has(b)
  require a.age == b.age + bars_apart * ticks_per_bar
  claim (a.carried - b.carried) % turn == (if bars_apart % 2 == 0 { 0 } else { turn / 2 })

  new_marks_keep_pace(history, recipe, history.size - 1)
}

// The marks that were made in the last `ticks` before a[i] are those made before b[j].
proof fn new_marks_agree(a: [Pot], i: Int, b: [Pot], j: Int, recipe: Recipe, ticks: Int) {
  require is_left_alone(a, recipe) and is_left_alone(b, recipe)
  require 0 <= ticks <= i < a.size and ticks <= j < b.size and a[i].tick == b[j].tick

  spec reach = ticks * recipe.flame
  claim nearer_than(a[i].marks, reach) == nearer_than(b[j].marks, reach)

  if ticks > 0 {
    new_marks_agree(a, i - 1, b, j - 1, recipe, ticks - 1)
    nothing_overtakes(a[i - 1].marks, recipe.flame, reach - recipe.flame)
    nothing_overtakes(b[j - 1].marks, recipe.flame, reach - recipe.flame)
  }
}

spec fn nearer_than(marks: [Mark], distance: Int) -> [Mark] {
  marks.filter(mark => mark.carried < distance)
}

proof fn nothing_overtakes(marks: [Mark], flame: Flame, distance: Int) {
  claim nearer_than(carry(marks, flame), distance + flame)
    == carry(nearer_than(marks, distance), flame)

  if marks.size > 0 { nothing_overtakes(marks[..marks.size - 1], flame, distance) }
}

proof fn new_marks_keep_pace(history: [Pot], recipe: Recipe, ticks: Int) {
  require is_left_alone(history, recipe) and 0 <= ticks < history.size
  claim every mark in history[ticks].marks {
    mark.carried >= ticks * recipe.flame or mark.carried == mark.age * recipe.flame
  }

  if ticks > 0 { new_marks_keep_pace(history, recipe, ticks - 1) }
}
