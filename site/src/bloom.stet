// Judges whether the pot is in flower. This only looks: nothing here affects a mark.
import ./pot { Mark, Pot, journey, turn }
import ./recipe { Recipe, matching_flame, ticks_per_phrase }
import ./rhythm { Part }

// A spoke needs this many marks on it to look like a petal.
const marks_per_petal = 5

// Only the first nine turns are judged. The last three are too near the middle to spoil anything.
pub const judged_length = 9 * turn

pub type Bloom = silent | too_slow | too_fast | opening | rosette(petals: Size)

// The judged turns have a mark of a part just where this recipe would have left one.
pub spec fn holds_flower(soup: Pot, recipe: Recipe) -> Bool {
  every part: Part {
    every distance in 0..judged_length {
      has_mark(soup, part, distance) == would_have_mark(soup, recipe, part, distance)
    }
  }
}

spec fn has_mark(soup: Pot, part: Part, distance: Int) -> Bool {
  soup.marks.any(mark => mark.beat.voice == part and mark.carried == distance)
}

spec fn would_have_mark(soup: Pot, recipe: Recipe, part: Part, distance: Int) -> Bool {
  played_at = (soup.tick - distance / recipe.flame).floor_mod(ticks_per_phrase)
  distance % recipe.flame == 0 and recipe.beats_at(played_at).any(beat => beat.voice == part)
}

pub fn judge(soup: Pot, recipe: Recipe) -> Bloom {
  spec lines_up = not recipe.rhythm.is_silent() and petal_count(recipe) is not none
  spec taught = soup.marks.filter(mark => mark.beat.voice != :grace)

  claim (result is :rosette(_)) == (lines_up and holds_flower(soup, recipe))

  // It never counts more petals than the pot has spokes with a stroke on them.
  claim if result is :rosette(petals) {
    petals <= Set.of(taught.map(mark => mark.carried % turn)).size
  }

  if recipe.rhythm.is_silent() { return :silent }
  petals = petal_count(recipe) else {
    return if recipe.flame < matching_flame { :too_slow } else { :too_fast }
  }

  // The last marks to leave are too near the middle to spoil anything.
  is_open = soup.marks.any(mark => is_near_middle(mark))
    and soup.marks.all(mark => is_near_middle(mark) or belongs(mark, recipe))
  if is_open { :rosette(petals) } else { :opening }
}

fn is_near_middle(mark: Mark) -> Bool { mark.carried > journey * 3 / 4 }

// How many petals a recipe will come to have, or none if its beats don't line up.
fn petal_count(recipe: Recipe) -> Size? {
  stride = recipe.rhythm.ticks_per_step() * recipe.flame
  played = List.filled_by(journey / stride, k => k).filter(k => not recipe.rhythm.step(k).is_rest())
  spokes = Set.of(played.map(k => k * stride % turn)).size
  if spokes * marks_per_petal <= played.size { spokes } else { none }
}

// Whether a mark is where this recipe would have put one.
fn belongs(mark: Mark, recipe: Recipe) -> Bool {
  part = Part.of(mark.beat.voice) else return true
  step = recipe.rhythm.step_starting(mark.beat.tick) else return false
  recipe.rhythm.step(step).has(part) and mark.carried == mark.age * recipe.flame
}

pub fn Bloom.describe(self) -> Text {
  match self {
    :silent => "She’s resting. Tap her a pattern."
    :too_slow => "The soup lags behind her. Work the flame."
    :too_fast => "The soup outruns her. Turn it down."
    :opening => "The beats are lining up…"
    :rosette(petals) => "A rosette of {petals.with_noun("petal", "petals")}!"
  }
}
