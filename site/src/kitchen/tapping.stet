// One tap, from the moment when it lands to the stroke with which she answers it.
part of kitchen

// A pause of a bar and a half ends a tapped pattern.
const long_pause = ticks_per_bar * 3 / 2

// Sound and pictures reach a person a little late, so their taps come this many ticks late too.
const tap_lag = 2

// Where a tap falls among the ticks, given its seconds after the latest frame.
pub fn Kitchen.offset_of(self, seconds: F64) -> Offset { @clock.offset_of(seconds, @tempo) }

// Whether no part has been tapped for a bar and a half.
pub fn Kitchen.has_paused(self, offset: Offset) -> Bool {
  claim result == every part: Part {
    @tapped_at.get(part) is not some(then)
      or 2 * (@clock.ticks + offset - then) >= 3 * ticks_per_bar
  }

  @tapped_at.all((_, then) => @clock.ticks + offset - then >= long_pause)
}

// Returns whether she struck at once.
pub fn Kitchen.tap(edit self, part: Part, offset: Offset = 0) -> Bool {
  claim (old self).learns(self, part, offset) and (old self).brings_back(self, part)
  claim result == (old self).answers(part, offset)
  claim (old self).strikes_if(result, self, part)
  claim @ticks_alone == old @ticks_alone
    and @flowed == old @flowed
    and @clock.ticks == old @clock.ticks
  claim @tempo == old @tempo
  claim every other: Part {
    @tapped_at.get(other)
      == if other == part { some(@clock.ticks + offset) } else { (old @tapped_at).get(other) }
  }

  @sitting_out.set(part, false)
  now = @clock.ticks + offset
  is_going_on = @tapped_at.get(part) is some(then) and now - then < long_pause
  if not is_going_on { @recipe.rhythm.clear(part) }
  @tapped_at[part] = now

  nearest = @step_tapped(offset)
  @recipe.rhythm.set(nearest, part, true)

  // If the step has gone by without that stroke, she plays it now, and in time from the next bar.
  ticks_late = @pot.tick - nearest * @recipe.rhythm.ticks_per_step()
  was_played = @pot.ticks_since(part) is some(ago) and ago <= ticks_late
  ticks_late >= 0 and not was_played and @strike(part)
}

// The step that's nearest to when a person meant to tap, counted from the start of the phrase.
fn Kitchen.step_tapped(self, offset: Offset) -> Int {
  spec length = @recipe.rhythm.ticks_per_step()
  claim -length <= 2 * (@pot.tick + offset - tap_lag - result * length) < length

  step_ticks = @recipe.rhythm.ticks_per_step()
  (@pot.tick + offset - tap_lag + step_ticks / 2).floor_div(step_ticks)
}

// She plays a stroke there and then, unless this tick has one already. Returns whether she did.
// Either way, the part is back.
pub fn Kitchen.strike(edit self, part: Part) -> Bool {
  claim result == not (old self).is_striking(part) and (old self).brings_back(self, part)
  claim (old self).strikes_if(result, self, part)
  claim identical(self, Kitchen {
    ..old self,
    pot: @pot,
    sitting_out: @sitting_out,
    is_on_left_foot: @is_on_left_foot,
  })

  @sitting_out.set(part, false)
  if @pot.ticks_since(part) == 0 { return false }
  @pot.knock(part, @recipe)
  if part == :heel { @change_feet() }
  true
}

// ## For claims

// She learns a stroke on the nearest step. The first tap after a pause begins that part afresh.
pub spec fn Kitchen.learns(self, next: Kitchen, part: Part, offset: Offset) -> Bool {
  pattern = @recipe.rhythm.steps
  is_afresh = @tapped_at.get(part) is not some(then) or @clock.ticks + offset - then >= long_pause
  next.recipe == Recipe { ..@recipe, rhythm: next.recipe.rhythm }
    and next.recipe.rhythm.steps.size == pattern.size
    and every k in 0..pattern.size {
      every other: Part {
        next.recipe.rhythm.steps[k].has(other)
          == if other != part {
            pattern[k].has(other)
          } else {
            k == @step_tapped(offset).floor_mod(pattern.size)
              or (pattern[k].has(part) and not is_afresh)
          }
      }
    }
}

// She strikes at once just if the step has begun, and she hasn't played that part since it did.
pub spec fn Kitchen.answers(self, part: Part, offset: Offset) -> Bool {
  lateness = @pot.tick - @step_tapped(offset) * @recipe.rhythm.ticks_per_step()
  lateness >= 0 and not @pot.marks.any(mark => mark.beat.voice == part and mark.age <= lateness)
}

// Whether a mark of this part is still at the spot.
pub spec fn Kitchen.is_striking(self, part: Part) -> Bool {
  @pot.marks.any(mark => mark.beat.voice == part and mark.age == 0)
}

// The pot gains one mark of this part if she `has_struck`, and is otherwise as it was.
pub spec fn Kitchen.strikes_if(self, has_struck: Bool, next: Kitchen, part: Part) -> Bool {
  if has_struck { pot.is_knocked(@pot, next.pot, part, next.recipe) } else { next.pot == @pot }
}
