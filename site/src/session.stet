// The page's state, and all that a person can do to it. Sounds are left to the callers, since a
// proof knows nothing of a var after a call to the browser.
//
// A control's first claim lists all that it may change, in the words of changes.stet.
import shading { saturate }
import ./bloom
import ./changes { State, changes_only, starts_over, takes_over }
import ./frame_clock { Offset }
import ./kitchen { Kitchen }
import ./lesson { Lesson, Tap, keeps_up, longest_bar }
import ./recipe { Recipe, highest_flame, lowest_flame, seed_count }
import ./rhythm {
  Part, Parts, Rhythm, StepCount, Tempo, her_tempo, is_moved, is_set, ticks_per_bar,
}
import ./sounds { Cue }
import ./tunes

pub var state = State { kitchen: Kitchen.left_to_her() }

tested claim @state.lesson is none
  or (@rhythm.is_silent() and not @is_she_cooking and @sitting_out == Parts {})

// Her face follows the flower, from 0.0 to 1.0, over half a second.
pub var delight: F32 = 1

// The kitchen changes at every frame, so the controls follow these instead.
pub live flame = @state.kitchen.recipe.flame
pub live speed = @state.kitchen.recipe.speed()
pub live seed = @state.kitchen.recipe.seed
pub live tempo = @state.kitchen.tempo
pub live rhythm = @state.kitchen.recipe.rhythm
pub live sitting_out = @state.kitchen.sitting_out
pub live step_now = @state.kitchen.pot.tick % ticks_per_bar / @rhythm.ticks_per_step()
pub live verdict = bloom.judge(@state.kitchen.pot, @state.kitchen.played())
pub live is_in_flower = @verdict is :rosette(_)
pub live is_she_cooking = @state.kitchen.ticks_alone is not none
pub live is_listening = @state.lesson is not none
pub live status: Text = @state.lesson?.describe() else @verdict.describe()

live bar_start = @state.lesson?.taps.first()?.time

// This only tells the person. Which taps count is decided by when they landed.
task notice_a_long_bar {
  run while @bar_start is not none
  restart on @bar_start

  await sleep(Duration.from_ms(longest_bar))
  if edit @state.lesson is some(heard) { heard.has_missed = true }
}

// Returns the sounds that she has made meanwhile.
pub fn pass_time(seconds: F64) -> List<Cue> {
  claim any ticks: Int { (old @state.kitchen).comes_to(@state.kitchen, ticks) }
  claim @state.tempo() == old @state.tempo()
  claim @state.sitting_out() == old @state.sitting_out()

  // A part that sits out makes no sound, and loses none of its steps.
  claim every part: Part {
    if @state.sitting_out().has(part) {
      result.all(cue => cue.sound != :stroke(part))
        and @state.kitchen.recipe == old @state.kitchen.recipe
    }
  }

  ticks = @state.kitchen.pass_time(seconds)
  @delight = saturate(@delight + F32(seconds) * (if @is_in_flower { 2 } else { -2 }))
  sounds.cues(@state.kitchen.pot, ticks, @state.kitchen.tempo, @is_in_flower)
}

// ## Who is cooking

pub fn let_her_cook() {
  claim changes_only([:who_cooks, :tempo, :sitting_out, :lesson, :original], old @state, @state)
  claim @state.kitchen.ticks_alone is not none and @state.tempo() == her_tempo
  claim @state.sitting_out() == Parts {} and @state.lesson is none and @state.original is none

  @state.original = none
  @state.lesson = none
  @state.kitchen.let_her_cook()
}

pub fn take_over() {
  claim takes_over([], old @state, @state)

  @state.kitchen.take_over()
}

// ## Adjusting what she plays

pub fn set_recipe(recipe: Recipe) {
  claim takes_over([:rhythm, :flame, :seed], old @state, @state)
  claim @state.kitchen.recipe == recipe

  @state.by_hand((edit it) => { it.recipe = recipe })
}

// Returns whether she struck at once.
pub fn tap(part: Part, offset: Offset) -> Bool {
  claim takes_over([:rhythm, :sitting_out, :pot], old @state, @state)
  claim (old @state.kitchen).learns(@state.kitchen, part, offset)
  claim @state.rhythm().steps.any(step => step.has(part))
  claim (old @state.kitchen).brings_back(@state.kitchen, part)
  claim result == (old @state.kitchen).answers(part, offset)
  claim (old @state.kitchen).strikes_if(result, @state.kitchen, part)

  @state.by_hand((edit it) => it.tap(part, offset: offset))
}

pub fn set_step(number: Int, part: Part, is_played: Bool) {
  claim takes_over([:rhythm, :lesson], old @state, @state)
  claim is_set(old @state.rhythm(), @state.rhythm(), number, part, is_played)
  claim @state.lesson is none

  @state.lesson = none
  @state.by_hand((edit it) => it.recipe.rhythm.set(number, part, is_played))
}

pub fn set_meter(count: StepCount) {
  spec source = old @state.original else old @state.rhythm()
  claim takes_over([:rhythm, :original], old @state, @state)
  claim @state.step_count() == count and is_moved(source, @state.rhythm())
  claim @state.original == source
  claim if count == source.steps.size { @state.rhythm() == source }

  first = @state.original else @rhythm
  set_recipe(Recipe { ..@state.kitchen.recipe, rhythm: first.in_meter(count) })
  @state.original = first
}

pub fn set_flame(wanted: Int) {
  claim takes_over([:flame], old @state, @state)
  claim if lowest_flame <= wanted <= highest_flame { @state.flame() == wanted }
  claim if wanted < lowest_flame { @state.flame() == lowest_flame }
  claim if wanted > highest_flame { @state.flame() == highest_flame }

  set_recipe(Recipe { ..@state.kitchen.recipe, flame: wanted.clamp(lowest_flame, highest_flame) })
}

pub fn next_seed() {
  claim takes_over([:seed], old @state, @state)
  claim @state.seed() != old @state.seed() and @state.seed() == (old @state.seed() + 1) % seed_count

  set_recipe(Recipe { ..@state.kitchen.recipe, seed: (@seed + 1) % seed_count })
}

pub fn set_tempo(wanted: Tempo) {
  claim takes_over([:tempo], old @state, @state)
  claim @state.tempo() == wanted

  @state.kitchen.set_tempo(wanted)
}

// Sits a part out, or brings it back. In a lesson it does nothing.
pub fn switch_part(part: Part) {
  claim changes_only([:sitting_out, :who_cooks], old @state, @state)
  claim if @state.lesson is none {
    (old @state.kitchen).switches(@state.kitchen, part)
  } else {
    identical(@state.kitchen, old @state.kitchen)
  }

  if not @is_listening { @state.kitchen.switch_part(part) }
}

// ## Starting over

// Ends any lesson, brings every part back, and gives her this recipe and tempo.
pub fn start_over(recipe: Recipe, wanted: Tempo) {
  claim starts_over([:rhythm, :flame, :seed, :tempo], old @state, @state)
  claim @state.kitchen.recipe == recipe and @state.tempo() == wanted

  @state.lesson = none
  @state.kitchen.bring_all_back()
  set_recipe(recipe)
  set_tempo(wanted)
}

pub fn hush() {
  claim starts_over([:rhythm], old @state, @state)
  claim @state.rhythm().is_silent() and @state.step_count() == old @state.step_count()

  start_over(Recipe { ..@state.kitchen.recipe, rhythm: Rhythm.silence(@rhythm.steps.size) }, @tempo)
}

pub fn next_tune() {
  spec tune = tunes.after(old @state.rhythm())
  claim starts_over([:rhythm, :seed], old @state, @state)
  claim @state.rhythm() == tune.rhythm and @state.seed() == tune.seed

  start_over(Recipe { ..tunes.after(@rhythm), flame: @flame }, @tempo)
}

// ## A lesson

pub fn begin_lesson() {
  claim takes_over([:rhythm, :sitting_out, :lesson], old @state, @state)
  claim @state.rhythm().is_silent() and @state.step_count() == old @state.step_count()
  claim @state.lesson == Lesson {} and @state.sitting_out() == Parts {}

  hush()
  @state.lesson = Lesson {}
}

// A tap in a lesson. Returns whether she struck at once.
pub fn hear(part: Part, time: Int) -> Bool {
  claim changes_only([:lesson, :sitting_out, :pot], old @state, @state)
  claim (old @state.kitchen).brings_back(@state.kitchen, part)
  claim result == not (old @state.kitchen).is_striking(part)
  claim (old @state.kitchen).strikes_if(result, @state.kitchen, part)
  claim old @state.lesson is some(before)
    and @state.lesson is some(after)
    and after.taps
      == (if before.length_at(time) is none { [] } else { before.taps }) + [Tap { part, time }]

  edit heard = @state.lesson else panic("she isn't listening")
  heard.hear(Tap { part, time })
  @state.kitchen.strike(part)
}

// The press that ends a bar, so many `seconds` after the latest frame. Returns the parts that she
// struck.
pub fn end_bar(time: Int, seconds: F64) -> List<Part> {
  claim changes_only(
    [:lesson, :rhythm, :tempo, :original, :sitting_out, :who_cooks, :pot],
    old @state,
    @state,
  )

  claim old @state.lesson is some(before) and match before.outcome(time, old @state.step_count()) {
    :no_bar => @state.lesson is none and identical(@state.kitchen, old @state.kitchen)
    :too_short =>
      @state.lesson == Lesson { has_missed: true } and identical(@state.kitchen, old @state.kitchen)
    :learned(bar) => @state.lesson is none
      and (old @state.kitchen).comes_in(@state.kitchen, bar, result)
      and keeps_up(@state.rhythm(), before.taps, time)
      and @state.original is none
  }

  heard = @state.lesson.take() else panic("she isn't listening")
  match heard.outcome(time, @rhythm.steps.size) {
    :no_bar => {}
    :too_short => @state.lesson = Lesson { has_missed: true }
    :learned(bar) => {
      @state.original = none
      return @state.kitchen.come_in(bar, seconds)
    }
  }

  []
}
