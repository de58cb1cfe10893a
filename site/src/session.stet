// The page's state, and all that a person can do to it. Sounds are left to the callers, since a
// proof knows nothing of a var after a call to the browser.
import shading { saturate }
import ./bloom
import ./kitchen { Kitchen, Offset }
import ./lesson { Lesson, Tap, keeps_up, longest_bar }
import ./pot { is_knocked }
import ./recipe { Recipe, highest_flame, lowest_flame, seed_count }
import ./rhythm {
  Part, Parts, Rhythm, StepCount, Tempo, her_tempo, is_moved, is_set, ticks_per_bar,
}
import ./sounds { Cue }
import ./tunes

pub var kitchen = Kitchen.left_to_her()

// The rhythm as it was before a run of new meters, until something else changes it.
pub var original: Rhythm? = none

// It's none unless she's listening for a bar. Until she has learned one, she has no pattern.
pub var listening: Lesson? = none

tested claim @listening is none
  or (@rhythm.is_silent() and not @is_she_cooking and @sitting_out == Parts {})

// Her face follows the flower, from 0.0 to 1.0, over half a second.
pub var delight: F32 = 1

// The kitchen changes at every frame, so the controls follow these instead.
pub live flame = @kitchen.recipe.flame
pub live speed = @kitchen.recipe.speed()
pub live seed = @kitchen.recipe.seed
pub live tempo = @kitchen.tempo
pub live rhythm = @kitchen.recipe.rhythm
pub live sitting_out = @kitchen.sitting_out
pub live step_now = @kitchen.pot.tick % ticks_per_bar / @rhythm.ticks_per_step()
pub live verdict = bloom.judge(@kitchen.pot, @kitchen.played())
pub live is_in_flower = @verdict is :rosette(_)
pub live is_she_cooking = @kitchen.ticks_alone is not none
pub live is_listening = @listening is not none
pub live status: Text = @listening?.describe() else @verdict.describe()

live bar_start = @listening?.taps.first()?.time

// This only tells the person. Which taps count is decided by when they landed.
task notice_a_long_bar {
  run while @bar_start is not none
  restart on @bar_start

  await sleep(Duration.from_ms(longest_bar))
  if edit @listening is some(heard) { heard.has_missed = true }
}

// Returns the sounds that she has made meanwhile.
pub fn pass_time(seconds: F64) -> List<Cue> {
  claim any ticks: Int { (old @kitchen).comes_to(@kitchen, ticks) }
  claim @kitchen.tempo == old @kitchen.tempo
  claim @kitchen.sitting_out == old @kitchen.sitting_out

  // A part that sits out makes no sound, and loses none of its steps.
  claim every part: Part {
    if @kitchen.sitting_out.has(part) {
      result.all(cue => cue.sound != :stroke(part)) and @kitchen.recipe == old @kitchen.recipe
    }
  }

  ticks = @kitchen.pass_time(seconds)
  @delight = saturate(@delight + F32(seconds) * (if @is_in_flower { 2 } else { -2 }))
  sounds.cues(@kitchen.pot, ticks, @kitchen.tempo, @is_in_flower)
}

pub fn let_her_cook(is_allowed: Bool) {
  claim @kitchen.pot == old @kitchen.pot and @kitchen.recipe == old @kitchen.recipe
  claim (@kitchen.ticks_alone is not none) == is_allowed
  claim @kitchen.tempo == if is_allowed { her_tempo } else { old @kitchen.tempo }
  claim @original == if is_allowed { none } else { old @original }
  claim @listening == if is_allowed { none } else { old @listening }
  claim @kitchen.sitting_out == if is_allowed { Parts {} } else { old @kitchen.sitting_out }

  if is_allowed {
    @original = none
    @listening = none
  }

  @kitchen.let_her_cook(is_allowed)
}

spec fn original_left(kept: Rhythm?, before: Kitchen, after: Kitchen) -> Rhythm? {
  if after.recipe.rhythm == before.recipe.rhythm { kept } else { none }
}

fn forget_original_if_changed(before: Rhythm) {
  if @kitchen.recipe.rhythm != before { @original = none }
}

// Returns whether she struck at once.
pub fn tap(part: Part, offset: Offset) -> Bool {
  claim (old @kitchen).learns(@kitchen, part, offset)
  claim (old @kitchen).brings_back(@kitchen, part)
  claim result == (old @kitchen).answers(part, offset)
  claim if result {
    is_knocked(old @kitchen.pot, @kitchen.pot, part, @kitchen.recipe)
  } else {
    @kitchen.pot == old @kitchen.pot
  }

  claim @kitchen.recipe == Recipe { ..old @kitchen.recipe, rhythm: @kitchen.recipe.rhythm }
  claim @kitchen.recipe.rhythm.steps.any(step => step.has(part)) and @kitchen.ticks_alone is none
  claim @kitchen.tempo == old @kitchen.tempo
  claim @original == original_left(old @original, old @kitchen, @kitchen)

  before = @rhythm
  let_her_cook(false)
  has_struck = @kitchen.tap(part, offset: offset)
  forget_original_if_changed(before)
  has_struck
}

// Sits a part out, or brings it back. In a lesson it does nothing.
pub fn switch_part(part: Part) {
  claim if old @listening is none {
    (old @kitchen).switches(@kitchen, part)
  } else {
    identical(@kitchen, old @kitchen)
  }

  claim @original == old @original and @listening == old @listening

  if @listening is none { @kitchen.switch_part(part) }
}

pub fn cook(recipe: Recipe) {
  claim (old @kitchen).turns_to(@kitchen, recipe) and @listening == old @listening
  claim @original == original_left(old @original, old @kitchen, @kitchen)
  claim @kitchen.sitting_out == old @kitchen.sitting_out

  before = @rhythm
  let_her_cook(false)
  @kitchen.recipe = recipe
  forget_original_if_changed(before)
}

pub fn cook_at(recipe: Recipe, wanted: Tempo) {
  claim (old @kitchen).turns_to_both(@kitchen, recipe, wanted) and @listening is none
  claim @original == original_left(old @original, old @kitchen, @kitchen)
  claim @kitchen.sitting_out == Parts {}

  @listening = none
  @kitchen.bring_all_back()
  cook(recipe)
  set_tempo(wanted)
}

pub fn set_step(number: Int, part: Part, is_played: Bool) {
  claim (old @kitchen).turns_to(@kitchen, Recipe {
    ..old @kitchen.recipe,
    rhythm: @kitchen.recipe.rhythm,
  })

  claim is_set(old @kitchen.recipe.rhythm, @kitchen.recipe.rhythm, number, part, is_played)
  claim @original == original_left(old @original, old @kitchen, @kitchen)
  claim @listening is none
  claim @kitchen.sitting_out == old @kitchen.sitting_out

  before = @rhythm
  @listening = none
  let_her_cook(false)
  @kitchen.recipe.rhythm.set(number, part, is_played)
  forget_original_if_changed(before)
}

pub fn hush() {
  claim (old @kitchen).turns_to(@kitchen, Recipe {
    ..old @kitchen.recipe,
    rhythm: @kitchen.recipe.rhythm,
  })

  claim @kitchen.recipe.rhythm.is_silent()
  claim @kitchen.recipe.rhythm.steps.size == old @kitchen.recipe.rhythm.steps.size
  claim @original == original_left(old @original, old @kitchen, @kitchen)
  claim @listening is none
  claim @kitchen.sitting_out == Parts {}

  cook_at(Recipe { ..@kitchen.recipe, rhythm: Rhythm.silence(@rhythm.steps.size) }, @tempo)
}

pub fn set_meter(count: StepCount) {
  spec source = old @original else old @kitchen.recipe.rhythm
  claim (old @kitchen).turns_to(@kitchen, Recipe {
    ..old @kitchen.recipe,
    rhythm: @kitchen.recipe.rhythm,
  })

  claim @kitchen.recipe.rhythm.steps.size == count
    and is_moved(source, @kitchen.recipe.rhythm)
    and @original == source
  claim if count == source.steps.size { @kitchen.recipe.rhythm == source }
  claim @listening == old @listening
  claim @kitchen.sitting_out == old @kitchen.sitting_out

  first = @original else @rhythm
  cook(Recipe { ..@kitchen.recipe, rhythm: first.in_meter(count) })
  @original = first
}

pub fn set_flame(wanted: Int) {
  claim (old @kitchen).turns_to(@kitchen, Recipe {
    ..old @kitchen.recipe,
    flame: @kitchen.recipe.flame,
  })

  claim if lowest_flame <= wanted <= highest_flame { @kitchen.recipe.flame == wanted }
  claim if wanted < lowest_flame { @kitchen.recipe.flame == lowest_flame }
  claim if wanted > highest_flame { @kitchen.recipe.flame == highest_flame }
  claim @original == old @original and @listening == old @listening
  claim @kitchen.sitting_out == old @kitchen.sitting_out

  cook(Recipe { ..@kitchen.recipe, flame: wanted.clamp(lowest_flame, highest_flame) })
}

pub fn set_tempo(wanted: Tempo) {
  claim (old @kitchen).turns_to_both(@kitchen, old @kitchen.recipe, wanted)
  claim @original == old @original and @listening == old @listening
  claim @kitchen.sitting_out == old @kitchen.sitting_out

  @kitchen.set_tempo(wanted)
}

pub fn next_seed() {
  claim (old @kitchen).turns_to(@kitchen, Recipe {
    ..old @kitchen.recipe,
    seed: @kitchen.recipe.seed,
  })

  claim @kitchen.recipe.seed != old @kitchen.recipe.seed
  claim @kitchen.recipe.seed == (old @kitchen.recipe.seed + 1) % seed_count
  claim @original == old @original and @listening == old @listening
  claim @kitchen.sitting_out == old @kitchen.sitting_out

  cook(Recipe { ..@kitchen.recipe, seed: (@seed + 1) % seed_count })
}

pub fn next_tune() {
  claim (old @kitchen).turns_to(@kitchen, Recipe {
    ..tunes.after(old @kitchen.recipe.rhythm),
    flame: old @kitchen.recipe.flame,
  })

  claim @original == original_left(old @original, old @kitchen, @kitchen)
  claim @listening is none
  claim @kitchen.sitting_out == Parts {}

  cook_at(Recipe { ..tunes.after(@rhythm), flame: @flame }, @tempo)
}

pub fn begin_lesson() {
  claim (old @kitchen).turns_to(@kitchen, Recipe {
    ..old @kitchen.recipe,
    rhythm: @kitchen.recipe.rhythm,
  })

  claim @kitchen.recipe.rhythm.is_silent()
    and @kitchen.recipe.rhythm.steps.size == old @kitchen.recipe.rhythm.steps.size
  claim @listening == Lesson {}
  claim @kitchen.sitting_out == Parts {}

  hush()
  @listening = Lesson {}
}

// A tap in a lesson. Returns whether she struck at once.
pub fn hear(part: Part, time: Int) -> Bool {
  claim result == not (old @kitchen).is_striking(part)
    and (old @kitchen).brings_back(@kitchen, part)
  claim if result {
    is_knocked(old @kitchen.pot, @kitchen.pot, part, @kitchen.recipe)
  } else {
    @kitchen.pot == old @kitchen.pot
  }

  claim @kitchen.recipe == old @kitchen.recipe and @kitchen.tempo == old @kitchen.tempo
  claim old @listening is some(before)
    and @listening is some(after)
    and after.taps
      == (if before.length_at(time) is none { [] } else { before.taps }) + [Tap { part, time }]

  edit heard = @listening else panic("she isn't listening")
  heard.hear(Tap { part, time })
  @kitchen.strike(part)
}

// The press that ends a bar, so many `seconds` after the latest frame. Returns the parts that she
// struck.
pub fn end_bar(time: Int, seconds: F64) -> List<Part> {
  claim old @listening is some(before)
    and match before.outcome(time, old @kitchen.recipe.rhythm.steps.size) {
      :no_bar => @listening is none and identical(@kitchen, old @kitchen)
      :too_short => @listening == Lesson { has_missed: true } and identical(@kitchen, old @kitchen)
      :learned(bar) => @listening is none
        and (old @kitchen).comes_in(@kitchen, bar, result)
        and keeps_up(@kitchen.recipe.rhythm, before.taps, time)
        and @original is none
    }

  heard = @listening.take() else panic("she isn't listening")
  match heard.outcome(time, @rhythm.steps.size) {
    :no_bar => {}
    :too_short => @listening = Lesson { has_missed: true }
    :learned(bar) => {
      @original = none
      return @kitchen.come_in(bar, seconds)
    }
  }

  []
}
