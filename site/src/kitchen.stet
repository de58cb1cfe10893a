// The recipe that she's playing and the pot that she's playing it to, as time passes.
import ./pot { Pot }
import ./puffs { Flowed }
import ./recipe { Recipe, ticks_per_phrase }
import ./rhythm { Part, ticks_per_bar, ticks_per_second }
import ./specks { Soup }

// A pause of a bar and a half ends a tapped pattern.
const lesson_pause = ticks_per_bar * 3 / 2

// Sound and pictures reach a person a little late, so their taps come this many ticks late too.
const tap_lag = 2

// `spare` is the part of a tick that has passed since the last whole one. It only smooths the
// picture, so the marks don't depend on the frame rate.
pub type Kitchen {
  pub recipe: Recipe,
  pub readonly pot: Pot = Pot(),
  flowed: Flowed = 0,
  pub readonly spare: F64 = 0.0,
  ticks: Int = 0,
  pub readonly is_on_left_foot: Bool = false,
  last_taps: Map<Part, Int> = Map(),
}

pub fn Kitchen.empty(recipe: Recipe) -> Kitchen { Kitchen { recipe } }

// She has been playing for a while when we come in, so the pot is full from the start.
pub fn Kitchen.new(recipe: Recipe) -> Kitchen {
  var kitchen = Kitchen.empty(recipe)
  phrases = pot.journey.ceil_div(recipe.flame * ticks_per_phrase)
  for _ in 0..phrases * ticks_per_phrase { kitchen.tick() }
  kitchen
}

// Returns how many ticks have passed.
pub fn Kitchen.pass_time(edit self, seconds: F64) -> Int {
  before = @ticks
  @spare += seconds * F64(ticks_per_second)
  while @spare >= 1.0 {
    @tick()
    @spare -= 1.0
  }

  @ticks - before
}

pub fn Kitchen.tick(edit self) {
  @ticks += 1
  @pot.advance(@recipe)
  @flowed = (@flowed + @recipe.flame) % puffs.loop_length
  if @pot.ticks_since(:heel) == 0 { @change_feet() }
}

fn Kitchen.change_feet(edit self) { @is_on_left_foot = not @is_on_left_foot }

// Teaches her a stroke on the nearest step. The first tap after a pause begins that part afresh.
// Returns whether she struck at once.
pub fn Kitchen.tap(edit self, part: Part) -> Bool {
  is_going_on = @last_taps.get(part) is some(then) and @ticks - then < lesson_pause
  if not is_going_on { @recipe.rhythm.clear(part) }
  @last_taps[part] = @ticks

  step_ticks = @recipe.rhythm.ticks_per_step()
  nearest = (@pot.tick - tap_lag + step_ticks / 2) / step_ticks
  @recipe.rhythm.set(nearest, part, true)

  // If the step has gone by without that stroke, she plays it now, and in time from the next bar.
  ticks_late = @pot.tick - nearest * step_ticks
  was_played = @pot.ticks_since(part) is some(ago) and ago <= ticks_late
  if ticks_late < 0 or was_played { return false }
  @pot.knock(part, @recipe)
  if part == :heel { @change_feet() }
  true
}

pub fn Kitchen.soup(self) -> Soup {
  Soup { marks: @pot.marks, flame: @recipe.flame, flowed: @flowed, spare: F32(@spare) }
}

// The seconds that move the flames and the steam. They begin again each hour, to fit an F32.
pub fn Kitchen.time(self) -> F32 {
  (F32(@ticks % (3600 * ticks_per_second)) + F32(@spare)) / ticks_per_second
}

// How far she is through the bar, from 0.0 to 1.0.
pub fn Kitchen.bar_progress(self) -> F32 {
  (F32(@pot.tick % ticks_per_bar) + F32(@spare)) / ticks_per_bar
}
