// Why some flames line up every pattern, and most none. Steps are counted on through the pot.
part of bloom

spec fn played_between(rhythm: Rhythm, from: Int, to: Int) -> [Int] {
  range_list(from, to).filter(k => is_played(rhythm, k))
}

spec fn is_played(rhythm: Rhythm, k: Int) -> Bool {
  rhythm.steps[k.floor_mod(rhythm.steps.size)] != Step {}
}

spec fn spoke_of(k: Int, stride: Int) -> Int { k * stride % turn }

proof fn counts_add(rhythm: Rhythm, middle: Int, to: Int) {
  require 0 <= middle <= to
  claim played_between(rhythm, 0, to).size
    == played_between(rhythm, 0, middle).size + played_between(rhythm, middle, to).size

  if to > middle { counts_add(rhythm, middle, to - 1) }
}

proof fn counts_repeat(rhythm: Rhythm, period: Int, more: Int) {
  require period >= 0 and period % rhythm.steps.size == 0 and more >= 0
  claim played_between(rhythm, 0, period + more).size
    == played_between(rhythm, 0, period).size + played_between(rhythm, 0, more).size

  if more > 0 {
    counts_repeat(rhythm, period, more - 1)
    prove is_played(rhythm, period + more - 1) == is_played(rhythm, more - 1)
  }
}

proof fn bars_count_alike(rhythm: Rhythm, bars: Int) {
  spec bar = rhythm.steps.size

  require bars >= 0

  claim played_between(rhythm, 0, bars * bar).size == bars * played_between(rhythm, 0, bar).size

  if bars > 0 {
    bars_count_alike(rhythm, bars - 1)
    counts_repeat(rhythm, bar, (bars - 1) * bar)
  }
}

// The average count is exact for whole bars, and otherwise at most an eighth too high.
proof fn average_is_near(rhythm: Rhythm, steps: Int) {
  spec bar = rhythm.steps.size
  spec in_bar = played_between(rhythm, 0, bar).size
  spec in_all = played_between(rhythm, 0, steps).size

  require steps >= 8 * bar

  claim if steps % bar == 0 { in_bar * steps == in_all * bar }
  claim 8 * in_bar * steps <= 9 * in_all * bar

  bars_count_alike(rhythm, steps / bar)
  counts_add(rhythm, steps / bar * bar, steps)
}

spec fn are_spokes(spokes: [Int], rhythm: Rhythm, steps: Int, stride: Int) -> Bool {
  spokes.all_distinct(spoke => spoke)
    and every k in 0..steps {
      if is_played(rhythm, k) { spokes.has(spoke_of(k, stride)) }
    }
    and every spoke in spokes {
      any k in 0..steps { is_played(rhythm, k) and spoke_of(k, stride) == spoke }
    }
}

// If whole bars fill two turns, the pot repeats those turns six times.
proof fn spokes_are_crowded(spokes: [Int], rhythm: Rhythm, period: Int, stride: Int) {
  require period > 0 and period % rhythm.steps.size == 0 and period * stride == 2 * turn
  require are_spokes(spokes, rhythm, 6 * period, stride)
  claim spokes.size * 6 <= played_between(rhythm, 0, 6 * period).size

  spec first_spokes = played_between(rhythm, 0, period).map(k => spoke_of(k, stride))
  prove every k in 0..6 * period {
    if is_played(rhythm, k) { first_spokes.has(spoke_of(k, stride)) }
  } by {
    spoke_is_early(rhythm, period, stride, k)
  }

  pigeonhole(spokes, spoke => spoke, first_spokes)
  counts_repeat(rhythm, period, period)
  counts_repeat(rhythm, period, 2 * period)
  counts_repeat(rhythm, period, 3 * period)
  counts_repeat(rhythm, period, 4 * period)
  counts_repeat(rhythm, period, 5 * period)
}

proof fn spoke_is_early(rhythm: Rhythm, period: Int, stride: Int, k: Int) {
  require period > 0 and period % rhythm.steps.size == 0 and period * stride == 2 * turn
  require k >= 0 and is_played(rhythm, k)
  claim any early in 0..period {
    is_played(rhythm, early) and spoke_of(early, stride) == spoke_of(k, stride)
  }

  if k >= period { spoke_is_early(rhythm, period, stride, k - period) }
}

// Unless whole steps fill two turns, a spoke gets at most one stroke in any three turns.
proof fn three_turns_are_sparse(
  spokes: [Int],
  rhythm: Rhythm,
  steps: Int,
  stride: Int,
  from: Int,
  to: Int,
) {
  require stride > 0 and 2 * turn % stride != 0 and are_spokes(spokes, rhythm, steps, stride)
  require 0 <= from <= to <= steps and (to - from - 1) * stride < 3 * turn
  claim played_between(rhythm, 0, to).size <= played_between(rhythm, 0, from).size + spokes.size

  prove every b in from..to {
    every a in from..b { spoke_of(a, stride) != spoke_of(b, stride) }
  } by {
    near_steps_differ(a, b, stride)
  }

  pigeonhole(played_between(rhythm, from, to), k => spoke_of(k, stride), spokes)
  counts_add(rhythm, from, to)
}

proof fn near_steps_differ(a: Int, b: Int, stride: Int) {
  require stride > 0 and 2 * turn % stride != 0 and 0 <= a < b and (b - a) * stride < 3 * turn
  claim spoke_of(a, stride) != spoke_of(b, stride)

  prove (b - a) * stride % stride == 0 and 2 * (b - a) * stride % stride == 0
}

proof fn spokes_are_sparse(spokes: [Int], rhythm: Rhythm, steps: Int, stride: Int) {
  require stride > 0 and 2 * turn % stride != 0 and are_spokes(spokes, rhythm, steps, stride)
  require steps >= 0 and steps * stride <= journey
  claim played_between(rhythm, 0, steps).size <= spokes.size * 4

  three_turns_are_sparse(spokes, rhythm, steps, stride, 0, steps / 4)
  three_turns_are_sparse(spokes, rhythm, steps, stride, steps / 4, steps / 2)
  three_turns_are_sparse(spokes, rhythm, steps, stride, steps / 2, steps * 3 / 4)
  three_turns_are_sparse(spokes, rhythm, steps, stride, steps * 3 / 4, steps)
}

proof fn flames_are_listed(recipe: Recipe) {
  claim may_line_up(recipe)
      == (2 * turn % (recipe.rhythm.ticks_per_step() * recipe.flame) == 0) by {
    cases recipe.rhythm.steps.size
    cases recipe.flame
  }
}

proof fn flame_decides(spokes: [Int], recipe: Recipe, steps: Int, stride: Int) {
  require stride == recipe.rhythm.ticks_per_step() * recipe.flame and steps == journey / stride
  require are_spokes(spokes, recipe.rhythm, steps, stride)

  spec played = played_between(recipe.rhythm, 0, steps).size
  claim if recipe.flame is 30 | 40 | 48 | 60 | 80 | 120 {
    spokes.size * 6 <= played and steps % recipe.rhythm.steps.size == 0
  }

  claim may_line_up(recipe) or played <= spokes.size * 4
  claim recipe.rhythm.is_silent() or spokes.size > 0

  spec size = recipe.rhythm.steps.size
  if recipe.flame is 30 | 40 | 48 | 60 | 80 | 120 {
    // At these flames, whole bars fill two turns.
    prove steps % 6 == 0 and steps / 6 % size == 0 and steps / 6 * stride == 2 * turn

    spokes_are_crowded(spokes, recipe.rhythm, steps / 6, stride)
  }

  flames_are_listed(recipe)
  if not may_line_up(recipe) { spokes_are_sparse(spokes, recipe.rhythm, steps, stride) }

  // The pot holds at least a bar, so each step that's played has a spoke.
  prove steps >= 16 and every k in 0..size {
    recipe.rhythm.steps[k].is_rest()
      or (is_played(recipe.rhythm, k) and spokes.has(spoke_of(k, stride)))
  }
}
