// The pattern that Grand-maman keeps up: one bar of equal steps, and what she plays on each.
// Time is counted in whole ticks, so a beat never drifts.
import json { Json }

pub const ticks_per_bar = 240

// A bar lasts 240 ÷ tempo seconds, so a tempo is also the number of ticks to a second.
pub const her_tempo = 112
pub const slowest_tempo = 60
pub const fastest_tempo = 160
pub type Tempo = Int where slowest_tempo <= it <= fastest_tempo

pub type BarTick = Int where 0 <= it < ticks_per_bar

// A grace note is an ornament of her own, so it's the one voice that can't be taught as a part.
pub type Voice = clack | heel | roll | grace
pub Voice is Json

pub type Part = Voice where it != :grace

pub const parts: [Part; 3] = [:clack, :heel, :roll]

pub data Step { clack: Bool = false, heel: Bool = false, roll: Bool = false }
pub Step is Json

pub fn Step.has(self, part: Part) -> Bool {
  match part {
    :clack => @clack
    :heel => @heel
    else => @roll
  }
}

pub fn Step.set(edit self, part: Part, is_played: Bool) {
  claim every other: Part {
    @has(other) == if other == part { is_played } else { (old self).has(other) }
  }

  match part {
    :clack => @clack = is_played
    :heel => @heel = is_played
    else => @roll = is_played
  }
}

pub fn Step.is_rest(self) -> Bool { self == Step {} }

// Any choice of parts, such as those that sit out, has the same form as a step.
pub type Parts = Step

// A jig has 12 steps to the bar, a crooked tune 15 and a reel 16. All of their bars last as long.
pub data Rhythm { steps: List<Step> } where steps.size is 12 | 15 | 16
pub Rhythm is Json

pub type StepCount = Int where it is 12 | 15 | 16

pub const step_counts: [StepCount; 3] = [12, 15, 16]

pub fn Rhythm.silence(count: StepCount) -> Rhythm { Rhythm { steps: List.filled(count, Step {}) } }

// Reads a line for each part, in which "x" is a stroke, as in "x...x...x...x...".
pub fn Rhythm.written(clacks: Str, heels: Str, rolls: Str) -> Rhythm {
  require clacks.size is 12 | 15 | 16
  require heels.size == clacks.size and rolls.size == clacks.size

  Rhythm {
    steps: List.filled_by(clacks.size, k => Step {
      clack: clacks[k] == 'x',
      heel: heels[k] == 'x',
      roll: rolls[k] == 'x',
    }),
  }
}

pub fn Rhythm.is_silent(self) -> Bool { @steps.all(step => step.is_rest()) }

pub fn Rhythm.ticks_per_step(self) -> Int {
  claim result * @steps.size == ticks_per_bar

  ticks_per_bar / @steps.size
}

// The bar repeats, so the step before the first is the last.
pub fn Rhythm.step(self, number: Int) -> Step { @steps[number.floor_mod(@steps.size)] }

// The number of the step that begins at exactly this tick, if one does.
pub fn Rhythm.step_starting(self, tick: BarTick) -> Size? {
  claim every number: Size {
    (result == number) == (number * ticks_per_bar == tick * @steps.size)
  }

  if tick % @ticks_per_step() == 0 { tick / @ticks_per_step() } else { none }
}

// That one stroke is played or not, and all the others are as they were.
pub spec fn is_set(
  before: Rhythm,
  after: Rhythm,
  number: Int,
  part: Part,
  is_played: Bool,
) -> Bool {
  after.steps.size == before.steps.size
    and after.step(number).has(part) == is_played
    and every k in 0..after.steps.size {
      every other in parts {
        (k == number.floor_mod(after.steps.size) and other == part)
          or after.steps[k].has(other) == before.steps[k].has(other)
      }
    }
}

pub fn Rhythm.set(edit self, number: Int, part: Part, is_played: Bool) {
  claim is_set(old self, self, number, part, is_played)

  place = number.floor_mod(@steps.size)
  @steps[place].set(part, is_played)
}

pub fn Rhythm.clear(edit self, part: Part) {
  claim @steps.size == old @steps.size
  claim every k in 0..@steps.size {
    every other: Part {
      @steps[k].has(other) == (other != part and (old @steps)[k].has(other))
    }
  }

  for number in 0..@steps.size { @set(number, part, false) }
}

pub fn Rhythm.without(self, left_out: Parts) -> Rhythm {
  claim result.steps.size == @steps.size
  claim every k in 0..@steps.size {
    every part: Part {
      result.steps[k].has(part) == (@steps[k].has(part) and not left_out.has(part))
    }
  }

  claim if left_out == Parts {} { result == self }

  Rhythm {
    steps: @steps.map(step => Step {
      clack: step.clack and not left_out.clack,
      heel: step.heel and not left_out.heel,
      roll: step.roll and not left_out.roll,
    }),
  }
}

// The number of the step that's nearest to a moment `at` in a bar of this `length`. Halfway goes
// later.
pub fn nearest_step(at: Int, length: Int, count: StepCount) -> Int {
  require length > 0
  claim -length < 2 * (result * length - at * count) <= length

  (2 * at * count + length).floor_div(2 * length)
}

// Each stroke has moved to the nearest new step, and there's no other.
pub spec fn is_moved(before: Rhythm, after: Rhythm) -> Bool {
  every k in 0..after.steps.size {
    every part: Part {
      after.steps[k].has(part) == lands_on(before, before.steps.size, part, k, after.steps.size)
    }
  }
}

// Whether one of the first so many `steps` has a stroke that moves to step `k` of the new meter.
spec fn lands_on(rhythm: Rhythm, steps: Int, part: Part, k: Int, count: StepCount) -> Bool {
  any from in 0..steps {
    rhythm.steps[from].has(part) and nearest_step(from, rhythm.steps.size, count) == k
  }
}

pub fn Rhythm.in_meter(self, count: StepCount) -> Rhythm {
  claim result.steps.size == count and is_moved(self, result)

  // Going back restores a pattern.
  claim if count == @steps.size { result == self }

  var moved = Rhythm.silence(count)
  for from, step in @steps {
    invariant moved.steps.size == count and every k in 0..count {
      every part: Part {
        moved.steps[k].has(part) == lands_on(self, from, part, k, count)
      }
    }

    nearest = nearest_step(from, @steps.size, count)
    for part in parts {
      if step.has(part) { moved.set(nearest, part, true) }
    }
  }

  moved
}
