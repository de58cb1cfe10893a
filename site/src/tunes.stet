// The tunes that she knows already.
import ./recipe { Recipe, Seed, matching_flame }
import ./rhythm { Rhythm }

pub data Tune { name: Text, recipe: Recipe }

pub const all = [
  tune("Le Reel de la soupe", 6, "x.x.x.x.x.x.x.x.", "x...x...x...x...", "..x...x...x...x."),
  tune("La Marguerite", 3, "x.x.x.x.x.x.x.x.", "x.x.x.x.x.x.x.x.", "................"),
  tune("Le Tordu", 12, "x..x..x..x..x..", "x..x..x..x..x..", "..x..x..x..x..x"),
  tune("Le Trèfle", 10, "..x...x...x...x.", "x...x...x...x...", "..x...x...x...x."),
  tune("La Gigue du jardin", 5, "x.x.x.x.x.x.", "x...x...x...", ".x.x.x.x.x.x"),
  tune("Le Galop", 2, "...x...x...x...x", "x.xxx.xxx.xxx.xx", ".x...x...x...x.."),
  tune("Le Trille", 12, "x...x...x...", "x...x...x...", "..x...x...x."),
]

fn tune(name: Str, seed: Seed, clacks: Str, heels: Str, rolls: Str) -> Tune {
  rhythm = Rhythm.written(clacks, heels, rolls)
  Tune { name, recipe: Recipe { rhythm, flame: matching_flame, seed } }
}

pub fn name_of(rhythm: Rhythm) -> Text {
  all.first_where(known => known.recipe.rhythm == rhythm)?.name else "A tune of your own"
}

// After a tune that isn't hers, she goes back to her first.
pub fn after(rhythm: Rhythm) -> Recipe {
  number = all.find_where(known => known.recipe.rhythm == rhythm) else return all[0].recipe
  all[(number + 1) % all.size].recipe
}
