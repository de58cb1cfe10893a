const gallop = Rhythm.written("x.xx............", "x.......x.......", "............x...")

fn recipe(seed: Seed) -> Recipe { Recipe { rhythm: gallop, flame: matching_flame, seed } }

fn grace_ticks(played: Recipe) -> List<Int> {
  List
    .filled_by(ticks_per_phrase, tick => tick)
    .filter(tick => played.beats_at(tick).any(beat => beat.voice == :grace))
}

test "a stroke is as hard as the wait before it was long" {
  swings = [0, 30, 45].map(tick => recipe(0).beats_at(tick)[0].swing)
  expect swings == [48, 30, 15]
}

test "spoons and a heel can land together" {
  expect recipe(0).beats_at(240).map(beat => beat.voice) == [:clack, :heel]
}

test "the seed chooses her ornaments, which come in the last two bars of a phrase" {
  expect grace_ticks(recipe(1)) == [495, 615, 735, 855]  // These follow the heels.
  expect grace_ticks(recipe(2)) == [495, 705, 735, 945]  // These lead into the clacks.
}

test "she doesn't ornament a silence" (seed: Seed) {
  silence = Rhythm { steps: List.filled(16, Step {}) }
  expect grace_ticks(Recipe { ..recipe(seed), rhythm: silence }).is_empty()
}

test "a flame that just misses a third of a turn doesn't read as one" {
  expect Recipe { ..recipe(0), flame: 39 }.speed() != Recipe { ..recipe(0), flame: 40 }.speed()
}

test "the speed that's shown says which flame it is" {
  flame = each(lowest_flame..=highest_flame)
  shown = Recipe { ..recipe(0), flame }.speed()
  turns = shown.strip_suffix(" turns to a bar")?.to_float() else panic("it isn't a speed")
  expect (turns * 120.0).round() == F64(flame)
}
