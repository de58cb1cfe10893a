// She comes in with the bar that a lesson has taught her.
part of kitchen

// The press came so many seconds after the latest frame. Returns the parts that she struck.
pub fn Kitchen.come_in(edit self, bar: Bar, seconds: F64) -> List<Part> {
  claim (old self).comes_in(self, bar, result)
  claim @flowed == old @flowed and @clock.ticks == old @clock.ticks

  @set_tempo(bar.tempo)
  @recipe.rhythm = bar.rhythm
  @bring_all_back()
  @pot.restart_phrase()
  @clock.restart_at(seconds, @tempo)

  var struck = List<Part>()
  for part in parts {
    @tapped_at[part] = @clock.ticks
    if bar.opening.has(part) and @strike(part) { struck.push(part) }
  }

  struck
}

// ## For claims

// She takes up a bar from the start of her phrase. Each part of its opening then has a mark at the
// spot, and the only new marks are those of the parts that she has `struck`.
pub spec fn Kitchen.comes_in(self, next: Kitchen, bar: Bar, struck: [Part]) -> Bool {
  known = @pot.marks.size
  (next.recipe == Recipe { ..@recipe, rhythm: bar.rhythm } and next.tempo == bar.tempo)
    and (next.pot.tick == 0 and next.pot.trail == @pot.trail and next.ticks_alone is none)
    and next.sitting_out == Parts {}
    and (next.pot.marks.size == known + struck.size and next.pot.marks[..known] == @pot.marks)
    and every k, part in struck {
      next.pot.marks[known + k].beat.voice == part and next.pot.marks[known + k].carried == 0
    }
    and every part: Part {
      struck.has(part) == (bar.opening.has(part) and not @is_striking(part))
        and next.tapped_at.get(part) == next.clock.ticks
    }
}
