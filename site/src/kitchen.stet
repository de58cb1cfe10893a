// The recipe that she's playing and the pot that she's playing it to, as time passes.
import ./pot { Pot }
import ./puffs { Flowed }
import ./recipe { Recipe, ticks_per_phrase }
import ./rhythm { ticks_per_bar, ticks_per_second }
import ./specks { Soup }

// `spare` is the part of a tick that has passed since the last whole one. It only smooths the
// picture, so the marks don't depend on the frame rate.
pub type Kitchen {
  pub recipe: Recipe,
  pub readonly pot: Pot = Pot(),
  flowed: Flowed = 0,
  pub readonly spare: F64 = 0.0,
  seconds: F64 = 0.0,
  pub readonly is_on_left_foot: Bool = false,
}

pub fn Kitchen.empty(recipe: Recipe) -> Kitchen { Kitchen { recipe } }

// She has been playing for a while when we come in, so the pot is full from the start.
pub fn Kitchen.new(recipe: Recipe) -> Kitchen {
  var kitchen = Kitchen.empty(recipe)
  phrases = pot.journey.ceil_div(recipe.flame * ticks_per_phrase)
  for _ in 0..phrases * ticks_per_phrase { kitchen.tick() }
  kitchen
}

pub fn Kitchen.pass_time(edit self, seconds: F64) {
  @seconds += seconds
  @spare += seconds * F64(ticks_per_second)
  while @spare >= 1.0 {
    @tick()
    @spare -= 1.0
  }
}

pub fn Kitchen.tick(edit self) {
  @pot.advance(@recipe)
  @flowed = (@flowed + @recipe.flame) % puffs.loop_length
  if @pot.ticks_since(:heel) == 0 { @is_on_left_foot = not @is_on_left_foot }
}

pub fn Kitchen.soup(self) -> Soup {
  Soup {
    marks: @pot.marks,
    flame: @recipe.flame,
    seed: @recipe.seed,
    flowed: @flowed,
    spare: F32(@spare),
  }
}

// The seconds that move the flames and the steam. They begin again each hour, to fit an F32.
pub fn Kitchen.time(self) -> F32 { F32(@seconds % 3600.0) }

// How far she is through the bar, from 0.0 to 1.0.
pub fn Kitchen.bar_progress(self) -> F32 {
  (F32(@pot.tick % ticks_per_bar) + F32(@spare)) / ticks_per_bar
}
