import ./kitchen { Kitchen }
import ./tunes

test "each flame is judged by what it does to her first tune" {
  verdicts = [120, 60, 40, 96, 119, 121].map(flame => {
    kitchen = Kitchen(Recipe { ..tunes.all[0].recipe, flame })
    judge(kitchen.pot, kitchen.recipe)
  })

  expect verdicts == [:rosette(8), :rosette(16), :rosette(24), :rosette(10), :too_slow, :too_fast]
}

test "a new flower isn't open until it has replaced the old one" {
  var kitchen = Kitchen(tunes.all[0].recipe)
  if each(true, false) { kitchen.recipe.flame = 60 } else { kitchen.recipe = tunes.all[2].recipe }
  _ = kitchen.pass_time(15.0)
  expect judge(kitchen.pot, kitchen.recipe) == :opening
  _ = kitchen.pass_time(25.0)
  expect judge(kitchen.pot, kitchen.recipe) is :rosette(_)
}

test "an empty pot has no flower yet" { expect judge(Pot(), tunes.all[0].recipe) == :opening }
