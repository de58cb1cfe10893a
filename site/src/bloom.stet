// Judges whether the pot is in flower. This only looks: nothing here affects a mark.
import ./pot { Mark, Pot, journey, turn }
import ./recipe { Recipe, matching_flame, ticks_per_phrase }
import ./rhythm { Part, Rhythm, Step, parts, ticks_per_bar }

part proofs/bloom

// A spoke needs this many marks on it to look like a petal.
const marks_per_petal = 5

// Only the first nine turns are judged. The last three are too near the middle to spoil anything.
pub const judged_length = 9 * turn

pub type Bloom = silent | too_slow | too_fast | opening | rosette(petals: Size)

// The judged turns have a mark of a part just where this recipe would have left one.
pub spec fn holds_flower(soup: Pot, recipe: Recipe) -> Bool {
  every part: Part {
    every distance in 0..judged_length { is_right_at(soup, recipe, part, distance) }
  }
}

pub spec fn is_right_at(soup: Pot, recipe: Recipe, part: Part, distance: Int) -> Bool {
  has_mark(soup, part, distance) == would_have_mark(soup, recipe, part, distance)
}

pub spec fn has_mark(soup: Pot, part: Part, distance: Int) -> Bool {
  soup.marks.any(mark => mark.beat.voice == part and mark.carried == distance)
}

spec fn would_have_mark(soup: Pot, recipe: Recipe, part: Part, distance: Int) -> Bool {
  played_at = (soup.tick - distance / recipe.flame).floor_mod(ticks_per_phrase)
  distance % recipe.flame == 0 and recipe.beats_at(played_at).any(beat => beat.voice == part)
}

pub fn judge(soup: Pot, recipe: Recipe) -> Bloom {
  spec can_flower = not recipe.rhythm.is_silent() and lines_up(recipe)

  claim (result is :rosette(_)) == (can_flower and holds_flower(soup, recipe))
  claim if result is :rosette(petals) { petals == petal_spokes(soup, recipe).size }
  claim (result == :opening) == (can_flower and not holds_flower(soup, recipe))
  claim (result == :silent) == recipe.rhythm.is_silent()
  claim if result == :too_slow { recipe.flame < matching_flame }
  claim if result == :too_fast { recipe.flame > matching_flame }

  if recipe.rhythm.is_silent() { return :silent }
  if not lines_up(recipe) {
    return if recipe.flame < matching_flame { :too_slow } else { :too_fast }
  }

  if has_stray(soup, recipe) or parts.any(part => has_gap(soup, recipe, part)) { return :opening }
  :rosette(petal_spokes(soup, recipe).size)
}

// A petal counts only if it's in the pot, as a spoke with one of this recipe's strokes on it. All
// of its marks may be in the last three turns.
fn petal_spokes(soup: Pot, recipe: Recipe) -> Set<Int> {
  claim every spoke: Int {
    result.has(spoke) == any mark in soup.marks {
      mark.carried % turn == spoke
        and mark.beat.voice != :grace
        and would_have_mark(soup, recipe, mark.beat.voice, mark.carried)
    }
  }

  in_place = soup.marks.filter(mark => belongs(mark, soup, recipe))
  Set.of(in_place.map(mark => mark.carried % turn))
}

// Whether a potful of this recipe's beats falls on few enough spokes to make petals. A potful may
// end partway through a bar, so its beats are counted on average.
fn lines_up(recipe: Recipe) -> Bool {
  claim if recipe.flame is 30 | 40 | 48 | 60 | 80 | 120 { result }
  claim if result and not recipe.rhythm.is_silent() { may_line_up(recipe) }

  stride = recipe.rhythm.ticks_per_step() * recipe.flame
  (potful, bar) = (journey / stride, recipe.rhythm.steps.size)
  played = played_steps(recipe.rhythm, potful)
  spokes = Set.of(played.map(k => k * stride % turn))
  prove every k in played { k * stride % turn == spoke_of(k, stride) }
  prove every spoke in spokes.keys() {
    any k in played { spoke_of(k, stride) == spoke }
  }

  proof flame_decides(spokes.keys(), recipe, potful, stride)
  proof average_is_near(recipe.rhythm, potful)

  spokes.size * marks_per_petal * bar <= played_steps(recipe.rhythm, bar).size * potful
}

fn played_steps(rhythm: Rhythm, count: Size) -> List<Int> {
  claim result == played_between(rhythm, 0, count)

  var played = List<Int>()
  for k in 0..count {
    invariant played == played_between(rhythm, 0, k)

    if not rhythm.step(k).is_rest() { played.push(k) }
  }

  played
}

// These are the flames at which a whole number of steps fills two turns.
spec fn may_line_up(recipe: Recipe) -> Bool {
  recipe.flame is 30 | 40 | 48 | 60 | 80 | 120 or match recipe.rhythm.steps.size {
    12 => recipe.flame is 32 | 36 | 45 | 64 | 72 | 90 | 96 | 144
    15 => recipe.flame is 36 | 45 | 50 | 72 | 75 | 90 | 100 | 144 | 150
    else => recipe.flame is 32 | 64 | 96 | 128
  }
}

fn is_judged(mark: Mark) -> Bool { mark.beat.voice != :grace and mark.carried < judged_length }

fn has_stray(soup: Pot, recipe: Recipe) -> Bool {
  claim result == any part: Part {
    any distance in 0..judged_length {
      has_mark(soup, part, distance) and not would_have_mark(soup, recipe, part, distance)
    }
  }

  soup.marks.any(mark => is_judged(mark) and not belongs(mark, soup, recipe))
}

// Whether one of a part's marks is missing from the judged turns.
fn has_gap(soup: Pot, recipe: Recipe, part: Part) -> Bool {
  claim result == any distance in 0..judged_length {
    would_have_mark(soup, recipe, part, distance) and not has_mark(soup, part, distance)
  }

  own = soup.marks.filter(mark => mark.beat.voice == part)
  found = Set.of(own.map(mark => Int(mark.carried)))
  prove every distance in 0..judged_length { found.has(distance) == has_mark(soup, part, distance) }

  // She plays only as a step begins, so the ticks in between can be skipped.
  step_ticks = recipe.rhythm.ticks_per_step()
  prove step_ticks is 15 | 16 | 20
  for age in soup.tick % step_ticks..judged_length.ceil_div(recipe.flame) by step_ticks {
    invariant (soup.tick - age).floor_mod(step_ticks) == 0
    invariant every earlier in 0..age {
      not plays(recipe, part, soup.tick - earlier) or found.has(earlier * recipe.flame)
    }

    prove every between in age + 1..age + step_ticks {
      not plays(recipe, part, soup.tick - between)
    }

    if plays(recipe, part, soup.tick - age) and not found.has(age * recipe.flame) { return true }
  }

  prove every distance in 0..judged_length {
    if would_have_mark(soup, recipe, part, distance) { found.has(distance) }
  } by {
    prove plays(recipe, part, soup.tick - distance / recipe.flame)
      or not would_have_mark(soup, recipe, part, distance)
  }

  false
}

// Whether a mark lies where this recipe would have left a stroke of its kind, however it got there.
fn belongs(mark: Mark, soup: Pot, recipe: Recipe) -> Bool {
  claim result
    == (mark.beat.voice != :grace and would_have_mark(soup, recipe, mark.beat.voice, mark.carried))

  part = Part.of(mark.beat.voice) else return false
  mark.carried % recipe.flame == 0 and plays(recipe, part, soup.tick - mark.carried / recipe.flame)
}

fn plays(recipe: Recipe, part: Part, tick: Int) -> Bool {
  claim result == recipe.beats_at(tick.floor_mod(ticks_per_phrase)).any(beat => beat.voice == part)

  number = recipe.rhythm.step_starting(tick.floor_mod(ticks_per_bar)) else return false
  recipe.rhythm.step(number).has(part)
}

pub fn Bloom.describe(self) -> Text {
  match self {
    :silent => "She’s resting. Tap her a pattern."
    :too_slow => "The soup lags behind her. Work the flame."
    :too_fast => "The soup outruns her. Turn it down."
    :opening => "The beats are lining up…"
    :rosette(petals) => "A rosette of {petals.with_noun("petal", "petals")}!"
  }
}
