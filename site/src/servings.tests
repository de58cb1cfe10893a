import ./kitchen { Kitchen }
import ./pot { turn }
import ./rhythm { Rhythm, Tempo }
import ./tunes

const reel = tunes.all[0].recipe
const silence = Rhythm.written("............", "............", "............")
const spoonless = Rhythm.written("................", "x...x...x...x...", "..x...x...x...x.")

// Each differs from the reel in one way, and they're few, so that she often comes back to one.
type Choice = same | slow | near_miss | reseeded | other_tune | hushed | spoons_out

table recipe_for(choice: Choice) -> Recipe {
  :same       => reel
  :slow       => Recipe { ..reel, flame: 30 }
  :near_miss  => Recipe { ..reel, flame: 119 }
  :reseeded   => Recipe { ..reel, seed: 7 }
  :other_tune => Recipe { ..reel, rhythm: tunes.all[1].recipe.rhythm }
  :hushed     => Recipe { ..reel, rhythm: silence }
  :spoons_out => Recipe { ..reel, rhythm: spoonless }
}

// A slow model. `played` has the choice that she played at each tick, from the first to the latest.
fn recipe_due(played: [Choice], present: Choice) -> Recipe {
  var shares = Map<Choice, Int>(), left = 6 * turn
  for choice in reverse played {
    counted = min(Int(recipe_for(choice).flame), left)
    shares.get_or_insert(choice, 0) += counted
    left -= counted
    if left == 0 { break }
  }

  for choice, share in shares {
    if share > 3 * turn and choice != :hushed { return recipe_for(choice) }
  }

  recipe_for(present)
}

// Up to four turns at the matching flame.
type Ticks = Int where 0 <= it <= 960

test "a bowl takes what she played for most of the last six turns, however that was broken up" (
  is_full_at_first: Bool,
  spells: [(Choice, Ticks, Tempo); 8],
) {
  set_time_limit(5m)
  var kitchen = if is_full_at_first { Kitchen(reel) } else { Kitchen.empty(reel) }
  var played = List.filled(if is_full_at_first { 12 * 240 } else { 0 }, Choice.same)
  for (choice, ticks, tempo) in spells {
    kitchen.set_tempo(tempo)
    kitchen.bring_all_back()
    if choice == :spoons_out {
      kitchen.recipe = reel
      kitchen.switch_part(:clack)
    } else {
      kitchen.recipe = recipe_for(choice)
    }

    for _ in 0..ticks { kitchen.tick() }
    played.grow_by(ticks, choice)

    present = if choice == :reseeded { Choice.slow } else { Choice.reseeded }
    bowl = Serving(kitchen.pot, recipe_for(present), tempo)
    expect bowl == Serving { recipe: recipe_due(played, present), marks: kitchen.pot.marks, tempo }
  }
}

test "exactly three turns aren't enough, and a tick more is" {
  (ticks, seed) = each((719, 6), (720, 8), (721, 7))
  var kitchen = Kitchen(reel)
  kitchen.recipe.seed = 7
  for _ in 0..ticks { kitchen.tick() }
  expect Serving(kitchen.pot, Recipe { ..reel, seed: 8 }, 112).recipe == Recipe { ..reel, seed }
}

test "a recipe that changes at every tick of the lowest flame is still added up" {
  set_time_limit(5m)
  var kitchen = Kitchen(reel)
  for tick in 0..7 * turn / 31 {
    kitchen.recipe.flame = 30 + tick % 2
    kitchen.tick()
  }

  expect Serving(kitchen.pot, reel, 112).recipe == Recipe { ..reel, flame: 31 }
}
