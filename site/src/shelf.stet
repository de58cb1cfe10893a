// The one recipe that's been set aside, so that a person can take their pattern back.
import json { Json }
import ./recipe { Recipe }
import ./rhythm { Rhythm, Tempo, her_tempo }
import ./servings { Row }
import ./tunes

pub data Shelf { recipe: Recipe? = none, tempo: Tempo = her_tempo }
pub Shelf is Json

// A pattern is a person's own if there's something to lose, and nowhere else to find it.
pub fn is_mine(rhythm: Rhythm, row: Row) -> Bool {
  not rhythm.is_silent()
    and not tunes.all.any(tune => tune.recipe.rhythm == rhythm)
    and not row.bowls.any(bowl => bowl?.recipe.rhythm == rhythm)
}

// Returns what was set aside, and leaves the present recipe in its place if that's mine.
pub fn Shelf.take_back(edit self, present: Recipe, tempo: Tempo, row: Row) -> (Recipe, Tempo)? {
  claim result == (old @recipe).map(recipe => (recipe, old @tempo))
  claim if result is not none and is_mine(present.rhythm, row) {
    @recipe == present and @tempo == tempo
  } else {
    self == old self
  }

  // It never loses a pattern, which is still on the shelf, hers or in a bowl.
  claim result is none
    or @recipe == present
    or present.rhythm.steps.all(step => not (step.clack or step.heel or step.roll))
    or any tune in tunes.all { tune.recipe.rhythm == present.rhythm }
    or any bowl in row.bowls {
      bowl is some(serving) and serving.recipe.rhythm == present.rhythm
    }

  kept = (try @recipe, @tempo)
  if is_mine(present.rhythm, row) { self = Shelf { recipe: present, tempo } }
  kept
}

// The browser keeps the shelf as text, which gives back exactly the same recipe and tempo.
pub proof fn shelf_reads_back(shelf: Shelf) {
  claim json.try_decode<Shelf>(json.encode(shelf)) == shelf
}
