// The one recipe that's been set aside, so that a person can take their pattern back.
import json { Json }
import ./recipe { Recipe }
import ./rhythm { Rhythm }
import ./servings { Row }
import ./tunes

pub data Shelf { recipe: Recipe? = none }
pub Shelf is Json

// A pattern is a person's own if there's something to lose, and nowhere else to find it.
pub fn is_mine(rhythm: Rhythm, row: Row) -> Bool {
  not rhythm.is_silent()
    and not tunes.all.any(tune => tune.recipe.rhythm == rhythm)
    and not row.bowls.any(bowl => bowl?.recipe.rhythm == rhythm)
}

// Returns what was set aside, and leaves the present recipe in its place if that's mine.
pub fn Shelf.take_back(edit self, present: Recipe, row: Row) -> Recipe? {
  claim result == old @recipe
  claim @recipe
    == if result is not none and is_mine(present.rhythm, row) { some(present) } else { old @recipe }

  // It never loses a pattern, which is still on the shelf, hers or in a bowl.
  claim result is none
    or @recipe == present
    or present.rhythm.steps.all(step => not (step.clack or step.heel or step.roll))
    or any tune in tunes.all { tune.recipe.rhythm == present.rhythm }
    or any bowl in row.bowls {
      bowl is some(serving) and serving.recipe.rhythm == present.rhythm
    }

  kept = try @recipe
  if is_mine(present.rhythm, row) { @recipe = present }
  kept
}

// The browser keeps the shelf as text, which gives back exactly the same rhythm, flame and seed.
pub proof fn shelf_reads_back(shelf: Shelf) {
  claim json.try_decode<Shelf>(json.encode(shelf)) == shelf
}
