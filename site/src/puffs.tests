import ./kitchen { Kitchen }
import ./pot { Pot }
import ./recipe { Beat, Flame, Recipe }
import ./rhythm { Rhythm, ticks_per_bar }

test "each speck belongs to one ingredient" {
  var next = 0
  for ingredient in Ingredient.all {
    expect ingredient.first == next
    next += ingredient.count
  }

  expect next == speck_count
}

test "a mark keeps the same specks as it's carried" (flowed: Flowed, flame: Flame) {
  mark = Mark { beat: Beat { voice: :heel, tick: 0, swing: 48 }, flame }
  later = mark.drifted(flame) else panic("it sank at once")
  expect lifted([mark], flowed).map(puff => (puff.from, puff.to))
    == lifted([later], (flowed + flame) % loop_length).map(puff => (puff.from, puff.to))
}

test "a puff that lies across the end of the numbers keeps all of its specks" {
  mark = Mark { beat: Beat { voice: :clack, tick: 0, swing: 48 }, flame: 120 }
  pieces = lifted([mark], lead_in + 870).map(puff => (puff.from, puff.to, puff.skipped, puff.size))
  expect pieces == [(0, 557, 100, 657), (45_900, 46_000, 0, 657)]
}

test "under a steady flame, no two beats lift the same speck" {
  rhythm = Rhythm.written("xxxxxxxxxxxxxxxx", "x.xx..x...x....x", "x.x.x.x.x.x.x.x.")
  steady = Recipe { rhythm, flame: each(77, 120, 150), seed: 0 }
  var soup = Pot()
  for _ in 0..20 * ticks_per_bar { soup.advance(steady) }
  puffs = lifted(soup.marks, 123_456)
  for k in 1..puffs.size { expect puffs[k - 1].to <= puffs[k].from }
}

const every_beat = Rhythm.written("x...x...x...x...", "................", "................")

// The sizes of a kitchen's puffs of one ingredient, from the oldest on. No two puffs may overlap.
fn sizes(kitchen: Kitchen, ingredient: Ingredient, flowed: Flowed) -> List<Int> {
  puffs = lifted(kitchen.pot.marks, flowed)
  for k in 1..puffs.size { expect puffs[k - 1].to <= puffs[k].from }
  puffs
    .filter(puff => puff.skipped == 0 and 0 <= puff.from - ingredient.first < ingredient.count)
    .sorted_by(puff => -puff.age)
    .map(puff => Int(puff.size))
}

test "after a jump in the flame, a beat lifts only what has passed since the last" (
  flowed: Flowed,
) {
  var kitchen = Kitchen.empty(Recipe { rhythm: every_beat, flame: 30, seed: 1 })
  for _ in 0..119 { kitchen.tick() }
  kitchen.recipe.flame = 150
  for _ in 0..61 { kitchen.tick() }
  expect sizes(kitchen, :pea, flowed) == [164, 219, 821]
}

test "so does a late tap, and the stroke after it" (flowed: Flowed) {
  var kitchen = Kitchen.empty(Recipe { rhythm: every_beat, flame: 120, seed: 1 })
  for _ in 0..84 { kitchen.tick() }
  expect kitchen.tap(:clack)
  kitchen.recipe.rhythm.set(6, :clack, true)
  for _ in 0..6 { kitchen.tick() }
  expect sizes(kitchen, :pea, flowed) == [657, 328, 82]
}

test "a grace note gets a grain of barley, even if none has passed since the last" {
  var kitchen = Kitchen.empty(Recipe { rhythm: every_beat, flame: 30, seed: 4 })
  for _ in 0..495 { kitchen.tick() }
  kitchen.recipe.rhythm = Rhythm.written("x.x............", "...............", "...............")
  for _ in 0..40 { kitchen.tick() }
  for flowed in lead_in..lead_in + 1700 { expect sizes(kitchen, :barley, flowed) == [8, 1, 8] }
}
