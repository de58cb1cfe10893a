import ./rhythm { rest }
import ./servings { Serving, bowl_count }

const one_clack = Rhythm.written("x...............", rest, rest)

test "neither a silence nor any of her tunes is mine" {
  expect is_mine(one_clack, Row()) and not is_mine(Rhythm.written(rest, rest, rest), Row())
  expect not is_mine(tunes.all[each(0..7)].recipe.rhythm, Row())
}

test "a rhythm that's in any bowl isn't mine, until the bowl is eaten" {
  number = each(0..bowl_count)
  var row = Row()
  recipe = Recipe { rhythm: one_clack, flame: 44, seed: 9 }
  _ = row.serve(Serving { recipe, marks: [] }, number)
  expect not is_mine(one_clack, row) and is_mine(Rhythm.written(rest, rest, "x" + rest[1..]), row)
  _ = row.eat(number)
  expect is_mine(one_clack, row)
}
