import ./fidgets { Fidget, Whim }
import ./kitchen { Kitchen }
import ./recipe { Beat }
import ./rhythm { Voice }
import ./tunes

fn arranged(soup: Soup) -> List<Speck> {
  var all = new()
  arrange(edit all, soup)
  all.items()
}

fn lifted_places(soup: Soup) -> List<Vec2> {
  arranged(soup)
    .filter(speck => speck.is_lifted)
    .map(speck => speck.at)
    .sorted_by(at => (at.x, at.y))
}

test "with no beats there are a hundred thousand specks, and none is at the surface" {
  all = arranged(Soup { marks: [], flame: 120 })
  expect all.size == 100_000 and all.all(speck => not speck.is_lifted and speck.at.length() < 1.01)
}

test "each voice brings up its own ingredient, at the spot" {
  (voice, ingredient) =
    each((Voice.clack, Ingredient.pea), (:heel, :carrot), (:roll, :herb), (:grace, :barley))
  marks = [Mark { beat: Beat { voice, tick: 0, swing: 30 }, flame: 120 }]
  puff = arranged(Soup { marks, flame: 120 }).filter(speck => speck.is_lifted)
  expect puff.size > 80
  expect puff.all(
    speck => speck.ingredient == ingredient and (speck.at - current.spot).length() < 0.05
  )
}

test "a flower is the same to the last speck, whichever specks happened to be passing" {
  set_time_limit(120s)
  kitchen = Kitchen(tunes.all[0].recipe)
  flower = lifted_places(kitchen.soup())
  expect flower.size > 50_000 and flower.all(at => at.length() < 1.01)
  expect lifted_places(Soup { ..kitchen.soup(), flowed: 123_457 }) == flower
}

test "a new recipe doesn't rearrange what's already in the pot" {
  set_time_limit(120s)
  var kitchen = Kitchen(tunes.all[0].recipe)
  before = lifted_places(kitchen.soup())
  kitchen.recipe = tunes.all[3].recipe
  kitchen.recipe.flame = 45
  expect lifted_places(kitchen.soup()) == before
}

// How many specks a voice's marks should lift, if fourteen turns of the soup hold `count`.
fn specks_due(marks: [Mark], voice: Voice, count: Int) -> Int {
  var due = 0, ahead = 2 * pot.journey
  for mark in marks.filter(mark => mark.beat.voice == voice) {
    passed = min(mark.beat.swing * mark.flame, ahead - mark.carried)
    due += passed * count / (14 * pot.turn)
    ahead = mark.carried
  }

  due
}

type Fidgeting = List<(Fidget, u8)> where it.size <= 20

test "whatever was done, every stroke's specks are at the surface" (
  whim: Whim,
  fidgeting: Fidgeting,
) {
  set_time_limit(120s)
  var kitchen = Kitchen.empty(whim.recipe())
  for (fidget, ticks) in fidgeting {
    fidget.apply(edit kitchen)
    for _ in 0..ticks { kitchen.tick() }
  }

  on_top = arranged(kitchen.soup()).filter(speck => speck.is_lifted and speck.height > 0)
  for part in rhythm.parts {
    own = puffs.lifted_by(part)
    expect on_top.count(speck => speck.ingredient == own)
      == specks_due(kitchen.pot.marks, part, own.count)
  }
}
