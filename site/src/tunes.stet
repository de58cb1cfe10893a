// The tunes that she knows already.
import ./recipe { Recipe, Seed, matching_flame }
import ./rhythm { Rhythm }

pub data Tune { name: Text, recipe: Recipe }

// The three lines of each are the clacks, the heels and the rolls.
pub const all = [
  tune(
    "Le Reel de la soupe",
    6,
    Rhythm.written("x.x.x.x.x.x.x.x.", "x...x...x...x...", "..x...x...x...x."),
  ),
  tune(
    "La Marguerite",
    3,
    Rhythm.written("x.x.x.x.x.x.x.x.", "x.x.x.x.x.x.x.x.", "................"),
  ),
  tune("Le Tordu", 6, Rhythm.written("x..x..x..x..x..", "x..x..x..x..x..", "..x..x..x..x..x")),
  tune("Le Trèfle", 1, Rhythm.written("x...x...x...x...", "x...x...x...x...", "..x...x...x...x.")),
  tune("La Gigue du jardin", 5, Rhythm.written("x.x.x.x.x.x.", "x.x.x.x.x.x.", ".x.x.x.x.x.x")),
  tune("Le Galop", 2, Rhythm.written("x.x.x.x.x.x.x.x.", "x.xxx.xxx.xxx.xx", ".x...x...x...x..")),
  tune("Le Trille", 12, Rhythm.written("x...x...x...", "x...x...x...", "..x...x...x.")),
]

fn tune(name: Str, seed: Seed, rhythm: Rhythm) -> Tune {
  Tune { name, recipe: Recipe { rhythm, flame: matching_flame, seed } }
}

pub fn name_of(rhythm: Rhythm) -> Text {
  all.first_where(known => known.recipe.rhythm == rhythm)?.name else "A tune of your own"
}
