// The page's state, and all that a person can do to it.
import ./bloom
import ./kitchen { Kitchen }
import ./recipe { highest_flame, lowest_flame, seed_count }
import ./tunes

pub var kitchen = Kitchen(tunes.all[0].recipe)
var tune_number = 0

// The kitchen changes at every frame, so the controls follow these instead.
pub live flame = @kitchen.recipe.flame
pub live seed = @kitchen.recipe.seed
pub live rhythm = @kitchen.recipe.rhythm
pub live verdict = bloom.judge(@kitchen.pot, @kitchen.recipe)

pub fn pass_time(seconds: F64) { @kitchen.pass_time(seconds) }

pub fn set_flame(wanted: Int) {
  @kitchen.recipe.flame = wanted.clamp(lowest_flame, highest_flame)
}

pub fn next_seed() { @kitchen.recipe.seed = (@seed + 1) % seed_count }

pub fn next_tune() {
  @tune_number = (@tune_number + 1) % tunes.all.size
  tune = tunes.all[@tune_number].recipe
  (@kitchen.recipe.rhythm, @kitchen.recipe.seed) = (tune.rhythm, tune.seed)
}
