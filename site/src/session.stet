// The page's state, and all that a person can do to it.
import ./bloom
import ./kitchen { Kitchen }
import ./recipe { Recipe, highest_flame, lowest_flame, seed_count }
import ./rhythm { Part, parts, ticks_per_bar }
import ./sounds { Cue }
import ./speaker
import ./tunes

pub var kitchen = Kitchen(tunes.all[0].recipe)
var tune_number = 0

// The kitchen changes at every frame, so the controls follow these instead.
pub live flame = @kitchen.recipe.flame
pub live speed = @kitchen.recipe.speed()
pub live seed = @kitchen.recipe.seed
pub live rhythm = @kitchen.recipe.rhythm
pub live step_now = @kitchen.pot.tick % ticks_per_bar / @rhythm.ticks_per_step()
pub live verdict = bloom.judge(@kitchen.pot, @kitchen.recipe)
pub live is_in_flower = @verdict is :rosette(_)

pub fn pass_time(seconds: F64) {
  ticks = @kitchen.pass_time(seconds)
  for cue in sounds.cues(@kitchen.pot, ticks, @is_in_flower) { speaker.play(cue) }
}

pub fn tap(part: Part) {
  if @kitchen.tap(part) { speaker.play(Cue { sound: :stroke(part) }) }
}

pub fn set_step(number: Int, part: Part, is_played: Bool) {
  @kitchen.recipe.rhythm.set(number, part, is_played)
}

pub fn hush() {
  for part in parts { @kitchen.recipe.rhythm.clear(part) }
}

pub fn set_flame(wanted: Int) {
  @kitchen.recipe.flame = wanted.clamp(lowest_flame, highest_flame)
}

pub fn cook(recipe: Recipe) { @kitchen.recipe = recipe }

pub fn next_seed() { @kitchen.recipe.seed = (@seed + 1) % seed_count }

pub fn next_tune() {
  @tune_number = (@tune_number + 1) % tunes.all.size
  tune = tunes.all[@tune_number].recipe
  (@kitchen.recipe.rhythm, @kitchen.recipe.seed) = (tune.rhythm, tune.seed)
}
