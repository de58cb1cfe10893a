// Parts that sit out, and what she plays without them.
part of kitchen

pub fn Kitchen.switch_part(edit self, part: Part) {
  claim (old self).switches(self, part)

  @take_over()
  @sitting_out.set(part, not @sitting_out.has(part))
}

pub fn Kitchen.bring_all_back(edit self) { @sitting_out = Parts {} }

// The recipe as she's playing it, which is the one that the flower comes from.
pub fn Kitchen.played(self) -> Recipe {
  claim if @sitting_out == Parts {} { result == @recipe }

  Recipe { rhythm: @recipe.rhythm.without(@sitting_out), flame: @recipe.flame, seed: @recipe.seed }
}

// ## For claims

// It sits that part out or brings it back, and a person has then taken over. Nothing else changes.
pub spec fn Kitchen.switches(self, next: Kitchen, part: Part) -> Bool {
  identical(next, Kitchen { ..self, ticks_alone: none, sitting_out: next.sitting_out })
    and every other: Part {
      (next.sitting_out.has(other) != @sitting_out.has(other)) == (other == part)
    }
}

// That part doesn't sit out, and the others are as they were.
pub spec fn Kitchen.brings_back(self, next: Kitchen, part: Part) -> Bool {
  every other: Part {
    next.sitting_out.has(other) == (other != part and @sitting_out.has(other))
  }
}

// No part that sits out has a mark from the last so many ticks.
pub spec fn Kitchen.keeps_out_for(self, ticks: Int) -> Bool {
  every part: Part {
    not @sitting_out.has(part)
      or every mark in @pot.marks { mark.beat.voice != part or mark.age >= ticks }
  }
}
