// The recipe that she's playing and the pot that she's playing it to, as time passes.
import ./frame_clock { FrameClock, Offset }
import ./habits
import ./lesson { Bar }
import ./pot { Pot, follows }
import ./puffs { Flowed }
import ./recipe { Recipe, ticks_per_phrase }
import ./rhythm { Part, Parts, Tempo, Voice, her_tempo, parts, ticks_per_bar }
import ./specks { Soup }

// A pause of a bar and a half ends a tapped pattern.
const long_pause = ticks_per_bar * 3 / 2

// Sound and pictures reach a person a little late, so their taps come this many ticks late too.
const tap_lag = 2

pub type Kitchen {
  pub recipe: Recipe,
  // She skips these parts, though the recipe keeps all of their steps.
  pub readonly sitting_out: Parts = Parts {},
  // It only says how soon each tick comes, so it's no part of a recipe.
  pub readonly tempo: Tempo = her_tempo,
  // How long she has been cooking by herself. It's none once a person has taken over.
  pub readonly ticks_alone: Int? = none,
  pub readonly pot: Pot,
  // How far the broth has gone round, which says which specks are passing the spot.
  flowed: Flowed = 0,
  pub readonly clock: FrameClock = FrameClock(),
  // When each part was last tapped, by the clock's `ticks`. One that never was has no entry.
  tapped_at: Map<Part, Int> = Map(),
  pub readonly is_on_left_foot: Bool = false,
}
  // Her own cooking is at her own tempo, and has every part.
  claim @ticks_alone is none or (@tempo == her_tempo and @sitting_out == Parts {})

pub fn Kitchen.empty(recipe: Recipe) -> Kitchen { Kitchen { recipe, pot: Pot() } }

// She has been playing for a while when we come in, so the pot is full from the start.
pub fn Kitchen.new(recipe: Recipe) -> Kitchen {
  var kitchen = Kitchen.empty(recipe)
  phrases = pot.journey.ceil_div(recipe.flame * ticks_per_phrase)
  for _ in 0..phrases * ticks_per_phrase { kitchen.tick() }
  kitchen.clock.catch_up(her_tempo)
  kitchen
}

pub fn Kitchen.left_to_her() -> Kitchen {
  var kitchen = Kitchen(habits.recipe_after(0))
  kitchen.let_her_cook()
  kitchen
}

pub fn Kitchen.let_her_cook(edit self) {
  @tempo = her_tempo
  @bring_all_back()
  @ticks_alone = 0
}

// She stops cooking by herself, and keeps to whatever recipe she has.
pub fn Kitchen.take_over(edit self) { @ticks_alone = none }

pub fn Kitchen.set_tempo(edit self, tempo: Tempo) {
  @take_over()
  @tempo = tempo
}

// It sits that part out or brings it back, and a person has then taken over. Nothing else changes.
pub spec fn Kitchen.switches(self, next: Kitchen, part: Part) -> Bool {
  identical(next, Kitchen { ..self, ticks_alone: none, sitting_out: next.sitting_out })
    and every other: Part {
      (next.sitting_out.has(other) != @sitting_out.has(other)) == (other == part)
    }
}

pub fn Kitchen.switch_part(edit self, part: Part) {
  claim (old self).switches(self, part)

  @take_over()
  @sitting_out.set(part, not @sitting_out.has(part))
}

pub fn Kitchen.bring_all_back(edit self) { @sitting_out = Parts {} }

// That part doesn't sit out, and the others are as they were.
pub spec fn Kitchen.brings_back(self, next: Kitchen, part: Part) -> Bool {
  every other: Part {
    next.sitting_out.has(other) == (other != part and @sitting_out.has(other))
  }
}

// The recipe as she's playing it, which is the one that the flower comes from.
pub fn Kitchen.played(self) -> Recipe {
  claim if @sitting_out == Parts {} { result == @recipe }

  Recipe { rhythm: @recipe.rhythm.without(@sitting_out), flame: @recipe.flame, seed: @recipe.seed }
}

// In one tick the pot moves on, and she turns to her next recipe if she's cooking by herself.
pub spec fn Kitchen.ticks_to(self, next: Kitchen) -> Bool {
  follows(@pot, next.pot, @played())
    and next.sitting_out == @sitting_out
    and match next.ticks_alone {
      none => @ticks_alone is none and next.recipe == @recipe
      some(alone) => @ticks_alone is some(so_far)
        and alone == so_far + 1
        and if habits.recipe_after(alone) returns hers { next.recipe == hers }
    }
}

// So many ticks pass, and nothing else happens.
pub spec fn Kitchen.comes_to(self, later: Kitchen, ticks: Int) -> Bool {
  if ticks <= 0 { return ticks == 0 and @is_like(later) }
  any previous: Kitchen { @comes_to(previous, ticks - 1) and previous.ticks_to(later) }
}

pub spec fn Kitchen.is_like(self, other: Kitchen) -> Bool {
  (@pot == other.pot and @recipe == other.recipe)
    and (@sitting_out == other.sitting_out and @ticks_alone == other.ticks_alone)
}

// No part that sits out has a mark from the last so many ticks.
pub spec fn Kitchen.keeps_out_for(self, ticks: Int) -> Bool {
  every part: Part {
    not @sitting_out.has(part)
      or every mark in @pot.marks { mark.beat.voice != part or mark.age >= ticks }
  }
}

// Returns how many ticks have passed.
pub fn Kitchen.pass_time(edit self, seconds: F64) -> Int {
  claim (old self).comes_to(self, result) and @clock.frame_ticks >= result
  claim @clock.ticks == old @clock.ticks + result and identical(@tapped_at, old @tapped_at)
  claim @tempo == old @tempo and @sitting_out == old @sitting_out
  claim @keeps_out_for(result)

  // However long a part sits out, it loses none of its steps.
  claim @sitting_out == Parts {} or @recipe == old @recipe

  due = @clock.begin_frame(seconds, @tempo)
  for done in 0..due {
    // Only the ticks so far have changed the pot or the recipe.
    invariant (old self).comes_to(self, done) and @clock.ticks == old @clock.ticks + done
    invariant @keeps_out_for(done)

    @tick()
  }

  due
}

// Whether she has played this voice since the frame before, even in answer to a tap.
pub fn Kitchen.has_just_played(self, voice: Voice) -> Bool {
  claim result
    == @pot.marks.any(mark => mark.beat.voice == voice and mark.age <= @clock.frame_ticks)

  @pot.ticks_since(voice) is some(ago) and ago <= @clock.frame_ticks
}

pub fn Kitchen.tick(edit self) {
  claim (old self).ticks_to(self)
  claim @clock.ticks == old @clock.ticks + 1 and identical(@tapped_at, old @tapped_at)
  claim @tempo == old @tempo

  // She skips the parts that sit out, and plays each of the others on just its own steps.
  claim every part: Part {
    @is_striking(part)
      == (not @sitting_out.has(part)
        and (old @recipe.rhythm).step_starting(@pot.tick % ticks_per_bar) is some(number)
        and (old @recipe.rhythm).steps[number].has(part))
  }

  // The broth goes as far as the marks do.
  claim @flowed == (old @flowed + old @recipe.flame) % puffs.loop_length

  @clock.count_tick()
  @pot.advance(@played())
  @flowed = (@flowed + @recipe.flame) % puffs.loop_length
  if @pot.ticks_since(:heel) == 0 { @change_feet() }

  so_far = @ticks_alone else return
  @ticks_alone = so_far + 1
  @recipe = habits.recipe_after(so_far + 1)
}

fn Kitchen.change_feet(edit self) { @is_on_left_foot = not @is_on_left_foot }

// Where a tap falls among the ticks, given its seconds after the latest frame.
pub fn Kitchen.offset_of(self, seconds: F64) -> Offset { @clock.offset_of(seconds, @tempo) }

// Whether no part has been tapped for a bar and a half.
pub fn Kitchen.has_paused(self, offset: Offset) -> Bool {
  claim result == every part: Part {
    @tapped_at.get(part) is not some(then)
      or 2 * (@clock.ticks + offset - then) >= 3 * ticks_per_bar
  }

  @tapped_at.all((_, then) => @clock.ticks + offset - then >= long_pause)
}

// She learns a stroke on the nearest step. The first tap after a pause begins that part afresh.
pub spec fn Kitchen.learns(self, next: Kitchen, part: Part, offset: Offset) -> Bool {
  pattern = @recipe.rhythm.steps
  is_afresh = @tapped_at.get(part) is not some(then) or @clock.ticks + offset - then >= long_pause
  next.recipe == Recipe { ..@recipe, rhythm: next.recipe.rhythm }
    and next.recipe.rhythm.steps.size == pattern.size
    and every k in 0..pattern.size {
      every other: Part {
        next.recipe.rhythm.steps[k].has(other)
          == if other != part {
            pattern[k].has(other)
          } else {
            k == @step_tapped(offset).floor_mod(pattern.size)
              or (pattern[k].has(part) and not is_afresh)
          }
      }
    }
}

// She strikes at once just if the step has begun, and she hasn't played that part since it did.
pub spec fn Kitchen.answers(self, part: Part, offset: Offset) -> Bool {
  lateness = @pot.tick - @step_tapped(offset) * @recipe.rhythm.ticks_per_step()
  lateness >= 0 and not @pot.marks.any(mark => mark.beat.voice == part and mark.age <= lateness)
}

// Returns whether she struck at once.
pub fn Kitchen.tap(edit self, part: Part, offset: Offset = 0) -> Bool {
  claim (old self).learns(self, part, offset) and (old self).brings_back(self, part)
  claim result == (old self).answers(part, offset)
  claim (old self).strikes_if(result, self, part)
  claim @ticks_alone == old @ticks_alone
    and @flowed == old @flowed
    and @clock.ticks == old @clock.ticks
  claim @tempo == old @tempo
  claim every other: Part {
    @tapped_at.get(other)
      == if other == part { some(@clock.ticks + offset) } else { (old @tapped_at).get(other) }
  }

  @sitting_out.set(part, false)
  now = @clock.ticks + offset
  is_going_on = @tapped_at.get(part) is some(then) and now - then < long_pause
  if not is_going_on { @recipe.rhythm.clear(part) }
  @tapped_at[part] = now

  nearest = @step_tapped(offset)
  @recipe.rhythm.set(nearest, part, true)

  // If the step has gone by without that stroke, she plays it now, and in time from the next bar.
  ticks_late = @pot.tick - nearest * @recipe.rhythm.ticks_per_step()
  was_played = @pot.ticks_since(part) is some(ago) and ago <= ticks_late
  ticks_late >= 0 and not was_played and @strike(part)
}

// Whether a mark of this part is still at the spot.
pub spec fn Kitchen.is_striking(self, part: Part) -> Bool {
  @pot.marks.any(mark => mark.beat.voice == part and mark.age == 0)
}

// The pot gains one mark of this part if she `has_struck`, and is otherwise as it was.
pub spec fn Kitchen.strikes_if(self, has_struck: Bool, next: Kitchen, part: Part) -> Bool {
  if has_struck { pot.is_knocked(@pot, next.pot, part, next.recipe) } else { next.pot == @pot }
}

// She plays a stroke there and then, unless this tick has one already. Returns whether she did.
// Either way, the part is back.
pub fn Kitchen.strike(edit self, part: Part) -> Bool {
  claim result == not (old self).is_striking(part) and (old self).brings_back(self, part)
  claim (old self).strikes_if(result, self, part)
  claim identical(self, Kitchen {
    ..old self,
    pot: @pot,
    sitting_out: @sitting_out,
    is_on_left_foot: @is_on_left_foot,
  })

  @sitting_out.set(part, false)
  if @pot.ticks_since(part) == 0 { return false }
  @pot.knock(part, @recipe)
  if part == :heel { @change_feet() }
  true
}

// She takes up a bar from the start of her phrase. Each part of its opening then has a mark at the
// spot, and the only new marks are those of the parts that she has `struck`.
pub spec fn Kitchen.comes_in(self, next: Kitchen, bar: Bar, struck: [Part]) -> Bool {
  known = @pot.marks.size
  (next.recipe == Recipe { ..@recipe, rhythm: bar.rhythm } and next.tempo == bar.tempo)
    and (next.pot.tick == 0 and next.pot.trail == @pot.trail and next.ticks_alone is none)
    and next.sitting_out == Parts {}
    and (next.pot.marks.size == known + struck.size and next.pot.marks[..known] == @pot.marks)
    and every k, part in struck {
      next.pot.marks[known + k].beat.voice == part and next.pot.marks[known + k].carried == 0
    }
    and every part: Part {
      struck.has(part) == (bar.opening.has(part) and not @is_striking(part))
        and next.tapped_at.get(part) == next.clock.ticks
    }
}

// The press came so many seconds after the latest frame. Returns the parts that she struck.
pub fn Kitchen.come_in(edit self, bar: Bar, seconds: F64) -> List<Part> {
  claim (old self).comes_in(self, bar, result)
  claim @flowed == old @flowed and @clock.ticks == old @clock.ticks

  @set_tempo(bar.tempo)
  @recipe.rhythm = bar.rhythm
  @bring_all_back()
  @pot.restart_phrase()
  @clock.restart_at(seconds, @tempo)

  var struck = List<Part>()
  for part in parts {
    @tapped_at[part] = @clock.ticks
    if bar.opening.has(part) and @strike(part) { struck.push(part) }
  }

  struck
}

// The step that's nearest to when a person meant to tap, counted from the start of the phrase.
fn Kitchen.step_tapped(self, offset: Offset) -> Int {
  spec length = @recipe.rhythm.ticks_per_step()
  claim -length <= 2 * (@pot.tick + offset - tap_lag - result * length) < length

  step_ticks = @recipe.rhythm.ticks_per_step()
  (@pot.tick + offset - tap_lag + step_ticks / 2).floor_div(step_ticks)
}

pub fn Kitchen.soup(self) -> Soup {
  claim result.marks == @pot.marks and result.flame == @recipe.flame and result.flowed == @flowed

  Soup { marks: @pot.marks, flame: @recipe.flame, flowed: @flowed, spare: F32(@clock.spare) }
}

// How far she is through the bar, from 0.0 to 1.0.
pub fn Kitchen.bar_progress(self) -> F32 {
  (F32(@pot.tick % ticks_per_bar) + F32(@clock.spare)) / ticks_per_bar
}
