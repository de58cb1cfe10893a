// What she played while the soup made its last six turns. The marks can't tell that, since a rest
// leaves none, and many rhythms share a stroke.
import ./pot { turn }
import ./recipe { Recipe }

pub const trail_length = 6 * turn

// She kept to one recipe while the current ran this far.
data Stretch { recipe: Recipe, length: Size }

// The stretches run from the spot inward, so the newest is first.
pub type Trail { stretches: List<Stretch> = [] }
  claim @stretches.size <= spread(@stretches).size <= trail_length
  claim every stretch in @stretches { 1 <= stretch.length <= trail_length }

pub fn Trail.new() -> Trail { Trail {} }

// The recipe that she was playing as the soup passed the spot, for each distance from there.
pub spec fn Trail.recipes(self) -> [Recipe] { spread(@stretches) }

spec fn spread(stretches: [Stretch]) -> [Recipe] {
  stretches.flat_map(stretch => repeated(stretch.recipe, stretch.length))
}

spec fn repeated(recipe: Recipe, count: Int) -> [Recipe] {
  claim result.size == max(count, 0) and every k in 0..result.size { result[k] == recipe }

  if count <= 0 { [] } else { repeated(recipe, count - 1) + [recipe] }
}

spec fn last_turns(recipes: [Recipe]) -> [Recipe] { recipes[..min(recipes.size, trail_length)] }

// The trail after one more tick of this recipe.
pub fn Trail.after(take self, recipe: Recipe) -> Trail {
  claim result.recipes() == last_turns(repeated(recipe, recipe.flame) + (old self).recipes())
  claim never panics

  var stretches = take @stretches
  if stretches.first()?.recipe == recipe {
    stretches[0].length += recipe.flame
  } else {
    stretches.insert(0, Stretch { recipe, length: recipe.flame })
  }

  Trail { stretches: cut_short(stretches) }
}

fn cut_short(take stretches: List<Stretch>) -> List<Stretch> {
  proved require every stretch in stretches { stretch.length >= 1 }
  claim spread(result) == last_turns(spread(old stretches)) and result.size <= spread(result).size
  claim every stretch in result { 1 <= stretch.length <= trail_length }

  var room: Size = trail_length
  for at in 0..stretches.size {
    invariant room == trail_length - spread(stretches[..at]).size and 1 <= room <= trail_length - at
    invariant every stretch in stretches[..at] { stretch.length <= trail_length }

    if stretches[at].length >= room {
      stretches[at].length = room
      stretches.truncate(at + 1)
      return stretches
    }

    room -= stretches[at].length
  }

  stretches
}

// She played it for more than three of the last six turns, in all.
pub spec fn Trail.is_mostly(self, recipe: Recipe) -> Bool {
  @recipes().count(played => played == recipe) > 3 * turn
}

pub fn Trail.main_recipe(self) -> Recipe? {
  claim every recipe: Recipe { (result == recipe) == @is_mostly(recipe) }

  // There's no room for two.
  prove every a: Recipe {
    every b: Recipe { a == b or not (@is_mostly(a) and @is_mostly(b)) }
  } by {
    counts_overlap(@recipes(), played => played == a, played => played == b)
  }

  var shares = Map<Recipe, Int>()
  for at, stretch in @stretches {
    invariant every recipe: Recipe {
      (shares.get(recipe) else 0) == spread(@stretches[..at]).count(played => played == recipe)
        and (shares.get(recipe) else 0) <= 3 * turn
    }

    share = (shares.get(stretch.recipe) else 0) + stretch.length
    if share > 3 * turn {
      prove @is_mostly(stretch.recipe)
      return stretch.recipe
    }

    shares[stretch.recipe] = share
  }

  none
}
