// Time passes, a frame and then a tick at a time.
part of kitchen

// Returns how many ticks have passed.
pub fn Kitchen.pass_time(edit self, seconds: F64) -> Int {
  claim (old self).comes_to(self, result) and @clock.frame_ticks >= result
  claim @clock.ticks == old @clock.ticks + result and identical(@tapped_at, old @tapped_at)
  claim @tempo == old @tempo and @sitting_out == old @sitting_out
  claim @keeps_out_for(result)

  // However long a part sits out, it loses none of its steps.
  claim @sitting_out == Parts {} or @recipe == old @recipe

  due = @clock.begin_frame(seconds, @tempo)
  for done in 0..due {
    // Only the ticks so far have changed the pot or the recipe.
    invariant (old self).comes_to(self, done) and @clock.ticks == old @clock.ticks + done
    invariant @keeps_out_for(done)

    @tick()
  }

  due
}

pub fn Kitchen.tick(edit self) {
  claim (old self).ticks_to(self)
  claim @clock.ticks == old @clock.ticks + 1 and identical(@tapped_at, old @tapped_at)
  claim @tempo == old @tempo

  // She skips the parts that sit out, and plays each of the others on just its own steps.
  claim every part: Part {
    @is_striking(part)
      == (not @sitting_out.has(part)
        and (old @recipe.rhythm).step_starting(@pot.tick % ticks_per_bar) is some(number)
        and (old @recipe.rhythm).steps[number].has(part))
  }

  // The broth goes as far as the marks do.
  claim @flowed == (old @flowed + old @recipe.flame) % puffs.loop_length

  @clock.count_tick()
  @pot.advance(@played())
  @flowed = (@flowed + @recipe.flame) % puffs.loop_length
  if @pot.ticks_since(:heel) == 0 { @change_feet() }

  so_far = @ticks_alone else return
  @ticks_alone = so_far + 1
  @recipe = habits.recipe_after(so_far + 1)
}

// ## For claims

// In one tick the pot moves on, and she turns to her next recipe if she's cooking by herself.
pub spec fn Kitchen.ticks_to(self, next: Kitchen) -> Bool {
  follows(@pot, next.pot, @played())
    and next.sitting_out == @sitting_out
    and match next.ticks_alone {
      none => @ticks_alone is none and next.recipe == @recipe
      some(alone) => @ticks_alone is some(so_far)
        and alone == so_far + 1
        and if habits.recipe_after(alone) returns hers { next.recipe == hers }
    }
}

// So many ticks pass, and nothing else happens.
pub spec fn Kitchen.comes_to(self, later: Kitchen, ticks: Int) -> Bool {
  if ticks <= 0 { return ticks == 0 and @is_like(later) }
  any previous: Kitchen { @comes_to(previous, ticks - 1) and previous.ticks_to(later) }
}

pub spec fn Kitchen.is_like(self, other: Kitchen) -> Bool {
  (@pot == other.pot and @recipe == other.recipe)
    and (@sitting_out == other.sitting_out and @ticks_alone == other.ticks_alone)
}
