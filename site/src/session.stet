// The page's state, and all that a person can do to it.
import shading { saturate }
import ./bloom
import ./kitchen { Kitchen }
import ./recipe { Recipe, highest_flame, lowest_flame, seed_count }
import ./rhythm { Part, parts, ticks_per_bar }
import ./sounds { Cue }
import ./speaker
import ./tunes

pub var kitchen = Kitchen.left_to_her()

// Her face follows the flower, from 0.0 to 1.0, over half a second.
pub var delight: F32 = 1

// The kitchen changes at every frame, so the controls follow these instead.
pub live flame = @kitchen.recipe.flame
pub live speed = @kitchen.recipe.speed()
pub live seed = @kitchen.recipe.seed
pub live rhythm = @kitchen.recipe.rhythm
pub live step_now = @kitchen.pot.tick % ticks_per_bar / @rhythm.ticks_per_step()
pub live verdict = bloom.judge(@kitchen.pot, @kitchen.recipe)
pub live is_in_flower = @verdict is :rosette(_)
pub live is_she_cooking = @kitchen.ticks_alone is not none

pub fn pass_time(seconds: F64) {
  ticks = @kitchen.pass_time(seconds)
  for cue in sounds.cues(@kitchen.pot, ticks, @is_in_flower) { speaker.play(cue) }
  @delight = saturate(@delight + F32(seconds) * (if @is_in_flower { 2 } else { -2 }))
}

pub fn let_her_cook(is_allowed: Bool) { @kitchen.let_her_cook(is_allowed) }

pub fn tap(part: Part) {
  let_her_cook(false)
  if @kitchen.tap(part) { speaker.play(Cue { sound: :stroke(part) }) }
}

pub fn cook(recipe: Recipe) {
  let_her_cook(false)
  @kitchen.recipe = recipe
}

pub fn set_step(number: Int, part: Part, is_played: Bool) {
  let_her_cook(false)
  @kitchen.recipe.rhythm.set(number, part, is_played)
}

pub fn hush() {
  let_her_cook(false)
  for part in parts { @kitchen.recipe.rhythm.clear(part) }
}

pub fn set_flame(wanted: Int) {
  cook(Recipe { ..@kitchen.recipe, flame: wanted.clamp(lowest_flame, highest_flame) })
}

pub fn next_seed() {
  cook(Recipe { ..@kitchen.recipe, seed: (@seed + 1) % seed_count })
}

pub fn next_tune() { cook(Recipe { ..tunes.after(@rhythm), flame: @flame }) }
