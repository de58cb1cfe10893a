import ./rhythm { Rhythm }

const three_clacks = Rhythm.written("x...x...x...", "............", "............")

fn cooked(flame: Flame, bars: Size) -> Pot {
  var pot = Pot()
  for _ in 0..bars * ticks_per_bar { pot.advance(Recipe { rhythm: three_clacks, flame, seed: 1 }) }
  pot
}

// The number of different directions in which there are marks.
fn spoke_count(pot: Pot) -> Int { Set.of(pot.marks.map(mark => mark.carried % turn)).size }

test "three clacks make three petals at one turn to a bar, and six at half that speed" {
  expect spoke_count(cooked(120, 30)) == 3
  expect spoke_count(cooked(60, 30)) == 6
  expect spoke_count(cooked(40, 40)) == 9
}

test "a flame that's a little off lines nothing up" {
  pot = cooked(each(119, 121), 30)
  expect spoke_count(pot) == pot.marks.size > 30
}

test "a mark sinks after twelve turns" {
  expect cooked(120, 11).marks.size == 33
  expect cooked(120, each(12, 13, 40)).marks.size == 36
}

test "a knock makes a mark at once" {
  var pot = cooked(120, 1)
  expect pot.ticks_since(:heel) is none
  pot.knock(:heel, Recipe { rhythm: three_clacks, flame: 120, seed: 1 })
  expect pot.ticks_since(:heel) == 0
}
