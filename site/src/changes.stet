// All that a control can change, and the words in which session.stet claims what each one does.
import ./kitchen { Kitchen }
import ./lesson { Lesson }
import ./rhythm { Parts, Rhythm, StepCount }

pub data State {
  kitchen: Kitchen,
  // The rhythm as it was before a run of new meters, until something else changes it.
  original: Rhythm? = none,
  // It's none unless she's listening for a bar. Until she has learned one, she has no pattern.
  lesson: Lesson? = none,
}

// A person takes over and makes a change, which ends a run of meters if it's to the rhythm.
pub fn State.by_hand<T>(edit self, change: fn(edit Kitchen) -> T) -> T {
  before = @kitchen.recipe.rhythm
  @kitchen.take_over()
  outcome = change(edit @kitchen)
  if @kitchen.recipe.rhythm != before { @original = none }
  outcome
}

// ## For claims

// These stand in for the page's live values, which a proof can't follow in a claim.
pub spec fn State.rhythm(self) -> Rhythm { @kitchen.recipe.rhythm }
pub spec fn State.step_count(self) -> StepCount { @kitchen.recipe.rhythm.steps.size }
pub spec fn State.flame(self) -> Int { @kitchen.recipe.flame }
pub spec fn State.seed(self) -> Int { @kitchen.recipe.seed }
pub spec fn State.tempo(self) -> Int { @kitchen.tempo }
pub spec fn State.sitting_out(self) -> Parts { @kitchen.sitting_out }

pub type Thing = pot | rhythm | flame | seed | tempo | sitting_out | who_cooks | lesson | original

// Whatever isn't listed is as it was, except that a new rhythm forgets the original.
pub spec fn changes_only(things: [Thing], before: State, after: State) -> Bool {
  (was, now) = (before.kitchen, after.kitchen)
  has_same_rhythm = now.recipe.rhythm == was.recipe.rhythm
  (things.has(:pot) or now.pot == was.pot)
    and (things.has(:rhythm) or has_same_rhythm)
    and (things.has(:flame) or now.recipe.flame == was.recipe.flame)
    and (things.has(:seed) or now.recipe.seed == was.recipe.seed)
    and (things.has(:tempo) or now.tempo == was.tempo)
    and (things.has(:sitting_out) or now.sitting_out == was.sitting_out)
    and (things.has(:who_cooks) or now.ticks_alone == was.ticks_alone)
    and (things.has(:lesson) or after.lesson == before.lesson)
    and (things.has(:original)
      or after.original == if has_same_rhythm { before.original } else { none })
}

// A person takes over from her, and changes only these things.
pub spec fn takes_over(things: [Thing], before: State, after: State) -> Bool {
  after.kitchen.ticks_alone is none and changes_only(things + [:who_cooks], before, after)
}

// The same, but any lesson also ends, and every part is back.
pub spec fn starts_over(things: [Thing], before: State, after: State) -> Bool {
  takes_over(things + [:lesson, :sitting_out], before, after)
    and after.lesson is none
    and after.kitchen.sitting_out == Parts {}
}
