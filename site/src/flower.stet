// Why there are flowers. No code arranges one: these are proofs about what the pot comes to hold
// when it's left to simmer under one recipe. A `history` is a pot as it was at each tick in turn.
import ./bloom { has_mark, holds_flower, is_right_at, judge, judged_length }
import ./kitchen { Kitchen }
import ./pot { Mark, Pot, bar_tick_now, carry, follows, journey, turn }
import ./recipe { Flame, Recipe, matching_flame }
import ./rhythm { Part, Tempo, ticks_per_bar }
import ./servings { Serving }
import ./trail { trail_length }

// Nobody has tapped, or changed the recipe. The pot may have held anything at the start.
spec fn is_left_alone(history: [Pot], recipe: Recipe) -> Bool {
  history.size > 0 and every k in 1..history.size { follows(history[k - 1], history[k], recipe) }
}

// It has been left alone for long enough to carry a mark from the spot to the middle.
spec fn has_settled(history: [Pot], recipe: Recipe) -> Bool {
  is_left_alone(history, recipe) and (history.size - 1) * recipe.flame >= journey
}

// Unlike a plain list, this may be of any length.
spec data History { pots: [Pot] }

spec fn leads_between(history: History, start: Kitchen, end: Kitchen, ticks: Int) -> Bool {
  is_left_alone(history.pots, start.played())
    and history.pots.size == ticks + 1
    and (history.pots[0] == start.pot and history.pots[ticks] == end.pot)
}

// Once a person has taken over, the time that passes on the page gives the pot just such a history.
pub proof fn time_leaves_the_pot_alone(start: Kitchen, end: Kitchen, ticks: Int) {
  require start.ticks_alone is none and start.comes_to(end, ticks)
  claim end.ticks_alone is none
    and end.recipe == start.recipe
    and end.sitting_out == start.sitting_out
  claim any history: History { leads_between(history, start, end, ticks) }

  if ticks > 0 {
    prove every previous: Kitchen {
      if start.comes_to(previous, ticks - 1) and previous.ticks_to(end) {
        end.ticks_alone is none
          and end.recipe == start.recipe
          and end.sitting_out == start.sitting_out
          and any history: History { leads_between(history, start, end, ticks) }
      }
    } by {
      time_leaves_the_pot_alone(start, previous, ticks - 1)
      prove every earlier: History {
        if leads_between(earlier, start, previous, ticks - 1) {
          leads_between(History { pots: earlier.pots + [end.pot] }, start, end, ticks)
        }
      }
    }
  } else {
    prove leads_between(History { pots: [start.pot] }, start, end, ticks)
  }
}

// Two frames do what a single frame of all their ticks would, whoever is cooking.
pub proof fn frames_add_up(a: Kitchen, b: Kitchen, c: Kitchen, first: Int, second: Int) {
  require a.comes_to(b, first) and b.comes_to(c, second)
  claim a.comes_to(c, first + second)

  if second > 0 {
    prove every previous: Kitchen {
      if b.comes_to(previous, second - 1) { a.comes_to(previous, first + second - 1) }
    } by {
      frames_add_up(a, b, previous, first, second - 1)
    }
  }
}

// And so many ticks have only one outcome, so the marks don't depend on the frame rate.
pub proof fn ticks_decide(start: Kitchen, a: Kitchen, b: Kitchen, ticks: Int) {
  require start.comes_to(a, ticks) and start.comes_to(b, ticks)
  claim a.is_like(b)

  if ticks > 0 {
    prove every before_a: Kitchen {
      every before_b: Kitchen {
        if start.comes_to(before_a, ticks - 1) and start.comes_to(before_b, ticks - 1) {
          before_a.is_like(before_b)
        }
      }
    } by {
      ticks_decide(start, before_a, before_b, ticks - 1)
    }
  }
}

// Nor do they depend on the tempo. These two kitchens may each have any.
pub proof fn tempo_changes_no_mark(
  slow: Kitchen,
  fast: Kitchen,
  a: Kitchen,
  b: Kitchen,
  ticks: Int,
) {
  require slow.pot == fast.pot
    and slow.recipe == fast.recipe
    and slow.sitting_out == fast.sitting_out
    and slow.ticks_alone == fast.ticks_alone
  require slow.comes_to(a, ticks) and fast.comes_to(b, ticks)
  claim a.pot.marks == b.pot.marks

  frames_add_up(slow, fast, b, 0, ticks)
  ticks_decide(slow, a, b, ticks)
}

// The same rhythm, flame and seed give the same flower, whatever was in the pot before. The flower
// turns, so the two pots are compared at the same moment of her phrase.
pub proof fn same_recipe_gives_same_flower(a: [Pot], b: [Pot], recipe: Recipe) {
  require has_settled(a, recipe) and has_settled(b, recipe)
  require a[a.size - 1].tick == b[b.size - 1].tick
  claim a[a.size - 1].marks == b[b.size - 1].marks

  new_marks_agree(a, a.size - 1, b, b.size - 1, recipe, min(a.size, b.size) - 1)
}

// A bowl from a pot that was left alone cooks the very flower that it shows, even if the recipe was
// changed just before it was ladled. Bare broth has no flower to keep.
pub proof fn bowl_cooks_its_flower(
  ladled: [Pot],
  recipe: Recipe,
  present: Recipe,
  tempo: Tempo,
  again: [Pot],
) {
  require has_settled(ladled, recipe) and (present == recipe or not recipe.rhythm.is_silent())

  spec bowl = Serving(ladled[ladled.size - 1], present, tempo)
  claim bowl.recipe == recipe
  claim if has_settled(again, bowl.recipe)
      and again[again.size - 1].tick == ladled[ladled.size - 1].tick {
    again[again.size - 1].marks == bowl.marks
  }

  trail_fills(ladled, recipe, ladled.size - 1)
  if has_settled(again, recipe) and again[again.size - 1].tick == ladled[ladled.size - 1].tick {
    same_recipe_gives_same_flower(ladled, again, recipe)
  }
}

// At one turn to a bar, two marks lie on the same spoke just if they're the same beat of the bar.
pub proof fn beats_line_up(history: [Pot], recipe: Recipe, a: Mark, b: Mark) {
  require has_settled(history, recipe) and recipe.flame == matching_flame
  require history[history.size - 1].marks.has(a) and history[history.size - 1].marks.has(b)
  claim (a.carried % turn == b.carried % turn) == (a.beat.tick == b.beat.tick)

  new_marks_keep_pace(history, recipe, history.size - 1)
}

// At half that speed, one beat's marks take turns to lie on two opposite spokes.
pub proof fn petals_double(history: [Pot], recipe: Recipe, a: Mark, b: Mark, bars_apart: Size) {
  require has_settled(history, recipe) and recipe.flame * 2 == matching_flame
  require history[history.size - 1].marks.has(a) and history[history.size - 1].marks.has(b)
  require a.age == b.age + bars_apart * ticks_per_bar
  claim (a.carried - b.carried) % turn == (if bars_apart % 2 == 0 { 0 } else { turn / 2 })

  new_marks_keep_pace(history, recipe, history.size - 1)
}

// Nine turns are enough to open a flower, whatever was in the pot before.
pub proof fn flower_opens(history: [Pot], recipe: Recipe) {
  require is_left_alone(history, recipe) and (history.size - 1) * recipe.flame >= 9 * turn
  claim holds_flower(history[history.size - 1], recipe)

  spec last = history.size - 1
  prove every part: Part {
    every distance in 0..judged_length { is_right_at(history[last], recipe, part, distance) }
  } by {
    new_marks_are_right(history, recipe, last, part, distance)
  }
}

// A rosette is still announced a tick later, whatever the seed has become.
pub proof fn rosette_stays_announced(before: Pot, after: Pot, recipe: Recipe, next: Recipe) {
  require next.rhythm == recipe.rhythm and next.flame == recipe.flame
  require judge(before, recipe) is :rosette(_) and follows(before, after, next)
  claim judge(after, next) is :rosette(_)

  prove every part: Part {
    every distance in 0..judged_length { is_right_at(after, next, part, distance) }
  } by {
    right_marks_move_on(before, after, next, part, distance)
    if distance >= next.flame {
      prove is_right_at(before, recipe, part, distance - next.flame)
      prove is_right_at(before, next, part, distance - next.flame)
    }
  }
}

proof fn new_marks_are_right(
  history: [Pot],
  recipe: Recipe,
  ticks: Int,
  part: Part,
  distance: Int,
) {
  require is_left_alone(history, recipe) and 0 <= ticks < history.size
  require 0 <= distance < judged_length and distance < ticks * recipe.flame
  claim is_right_at(history[ticks], recipe, part, distance)

  if distance >= recipe.flame {
    new_marks_are_right(history, recipe, ticks - 1, part, distance - recipe.flame)
  }

  right_marks_move_on(history[ticks - 1], history[ticks], recipe, part, distance)
}

// A place is right after a tick if its soup is fresh from the spot, or was right before.
proof fn right_marks_move_on(before: Pot, after: Pot, recipe: Recipe, part: Part, distance: Int) {
  spec upstream = distance - recipe.flame

  require follows(before, after, recipe) and 0 <= distance < journey

  claim if upstream < 0 or is_right_at(before, recipe, part, upstream) {
    is_right_at(after, recipe, part, distance)
  }

  if upstream >= 0 {
    prove has_mark(after, part, distance) == has_mark(before, part, upstream)
  }
}

// The marks that were made in the last `ticks` before a[i] are those made before b[j].
proof fn new_marks_agree(a: [Pot], i: Int, b: [Pot], j: Int, recipe: Recipe, ticks: Int) {
  require is_left_alone(a, recipe) and is_left_alone(b, recipe)
  require 0 <= ticks <= i < a.size and ticks <= j < b.size and a[i].tick == b[j].tick

  spec reach = ticks * recipe.flame
  claim nearer_than(a[i].marks, reach) == nearer_than(b[j].marks, reach)

  if ticks > 0 {
    new_marks_agree(a, i - 1, b, j - 1, recipe, ticks - 1)
    nothing_overtakes(a[i - 1].marks, recipe.flame, reach - recipe.flame)
    nothing_overtakes(b[j - 1].marks, recipe.flame, reach - recipe.flame)
  }
}

spec fn nearer_than(marks: [Mark], distance: Int) -> [Mark] {
  marks.filter(mark => mark.carried < distance)
}

proof fn nothing_overtakes(marks: [Mark], flame: Flame, distance: Int) {
  claim nearer_than(carry(marks, flame), distance + flame)
    == carry(nearer_than(marks, distance), flame)

  if marks.size > 0 { nothing_overtakes(marks[..marks.size - 1], flame, distance) }
}

proof fn new_marks_keep_pace(history: [Pot], recipe: Recipe, ticks: Int) {
  require is_left_alone(history, recipe) and 0 <= ticks < history.size
  claim every mark in history[ticks].marks {
    mark.carried >= ticks * recipe.flame
      or (mark.carried == mark.age * recipe.flame
        and bar_tick_now(mark) == history[ticks].tick % ticks_per_bar)
  }

  if ticks > 0 { new_marks_keep_pace(history, recipe, ticks - 1) }
}

proof fn trail_fills(history: [Pot], recipe: Recipe, ticks: Int) {
  require is_left_alone(history, recipe) and 0 <= ticks < history.size

  spec played = history[ticks].trail.recipes()
  spec reach = min(ticks * recipe.flame, trail_length)
  claim played.size >= reach and every distance in 0..reach { played[distance] == recipe }

  if ticks > 0 { trail_fills(history, recipe, ticks - 1) }
}
