import ./pot { Pot }
import ./recipe { Beat, Flame, Recipe }
import ./rhythm { Rhythm, ticks_per_bar }

test "each speck belongs to one ingredient" {
  var next = 0
  for ingredient in Ingredient.all {
    expect ingredient.first == next
    next += ingredient.count
  }

  expect next == speck_count
}

test "a mark keeps the same specks as it's carried" (flowed: Flowed, flame: Flame) {
  mark = Mark { beat: Beat { voice: :heel, tick: 0, swing: 48 }, flame }
  later = mark.drifted(flame) else panic("it sank at once")
  expect lifted([mark], flowed).map(puff => (puff.from, puff.to))
    == lifted([later], (flowed + flame) % loop_length).map(puff => (puff.from, puff.to))
}

test "a puff that lies across the end of the numbers keeps all of its specks" {
  mark = Mark { beat: Beat { voice: :clack, tick: 0, swing: 48 }, flame: 120 }
  pieces = lifted([mark], lead_in + 870).map(puff => (puff.from, puff.to, puff.skipped, puff.size))
  expect pieces == [(0, 557, 100, 657), (45_900, 46_000, 0, 657)]
}

test "under a steady flame, no two beats lift the same speck" {
  rhythm = Rhythm.written("xxxxxxxxxxxxxxxx", "x.xx..x...x....x", "x.x.x.x.x.x.x.x.")
  steady = Recipe { rhythm, flame: each(77, 120, 150), seed: 0 }
  var soup = Pot()
  for _ in 0..20 * ticks_per_bar { soup.advance(steady) }
  puffs = lifted(soup.marks, 123_456)
  for k in 1..puffs.size { expect puffs[k - 1].to <= puffs[k].from }
}
