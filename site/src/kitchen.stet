// The recipe that she's playing and the pot that she's playing it to. Each thing that can happen to
// them has a file in kitchen/.
import ./frame_clock { FrameClock, Offset }
import ./habits
import ./lesson { Bar }
import ./pot { Pot, follows }
import ./puffs { Flowed }
import ./recipe { Recipe, ticks_per_phrase }
import ./rhythm { Part, Parts, Tempo, Voice, her_tempo, parts, ticks_per_bar }
import ./specks { Soup }

part kitchen/ticking, kitchen/tapping, kitchen/coming_in, kitchen/sitting_out, kitchen/her_cooking

pub type Kitchen {
  pub recipe: Recipe,
  // She skips these parts, though the recipe keeps all of their steps.
  pub readonly sitting_out: Parts = Parts {},
  // It only says how soon each tick comes, so it's no part of a recipe.
  pub readonly tempo: Tempo = her_tempo,
  // How long she has been cooking by herself. It's none once a person has taken over.
  pub readonly ticks_alone: Int? = none,
  pub readonly pot: Pot,
  // How far the broth has gone round, which says which specks are passing the spot.
  flowed: Flowed = 0,
  pub readonly clock: FrameClock = FrameClock(),
  // When each part was last tapped, by the clock's `ticks`. One that never was has no entry.
  tapped_at: Map<Part, Int> = Map(),
  pub readonly is_on_left_foot: Bool = false,
}
  // Her own cooking is at her own tempo, and has every part.
  claim @ticks_alone is none or (@tempo == her_tempo and @sitting_out == Parts {})

pub fn Kitchen.empty(recipe: Recipe) -> Kitchen { Kitchen { recipe, pot: Pot() } }

// She has been playing for a while when we come in, so the pot is full from the start.
pub fn Kitchen.new(recipe: Recipe) -> Kitchen {
  var kitchen = Kitchen.empty(recipe)
  phrases = pot.journey.ceil_div(recipe.flame * ticks_per_phrase)
  for _ in 0..phrases * ticks_per_phrase { kitchen.tick() }
  kitchen.clock.catch_up(her_tempo)
  kitchen
}

pub fn Kitchen.set_tempo(edit self, tempo: Tempo) {
  @take_over()
  @tempo = tempo
}

fn Kitchen.change_feet(edit self) { @is_on_left_foot = not @is_on_left_foot }

// ## For the picture

pub fn Kitchen.soup(self) -> Soup {
  claim result.marks == @pot.marks and result.flame == @recipe.flame and result.flowed == @flowed

  Soup { marks: @pot.marks, flame: @recipe.flame, flowed: @flowed, spare: F32(@clock.spare) }
}

// Whether she has played this voice since the frame before, even in answer to a tap.
pub fn Kitchen.has_just_played(self, voice: Voice) -> Bool {
  claim result
    == @pot.marks.any(mark => mark.beat.voice == voice and mark.age <= @clock.frame_ticks)

  @pot.ticks_since(voice) is some(ago) and ago <= @clock.frame_ticks
}

// How far she is through the bar, from 0.0 to 1.0.
pub fn Kitchen.bar_progress(self) -> F32 {
  (F32(@pot.tick % ticks_per_bar) + F32(@clock.spare)) / ticks_per_bar
}
