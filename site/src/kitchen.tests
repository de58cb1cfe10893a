import ./rhythm { Rhythm }
import ./tunes

const rest = "................"

fn playing(clacks: Str, heels: Str) -> Kitchen {
  Kitchen.empty(Recipe { rhythm: Rhythm.written(clacks, heels, rest), flame: 120, seed: 1 })
}

// Taps the spoons after each of these numbers of ticks.
fn tap_after(edit kitchen: Kitchen, waits: [Int]) {
  for ticks in waits {
    for _ in 0..ticks { kitchen.tick() }
    _ = kitchen.tap(:clack)
  }
}

test "she puts a ragged pattern in time, in place of that part's old one" {
  var kitchen = playing("xxx.............", "x.......x.......")
  tap_after(edit kitchen, [65, 51, 52, 69])
  expect kitchen.recipe.rhythm == Rhythm.written("x...x...x..x....", "x.......x.......", rest)
}

test "taps add up until there's a long pause" {
  var kitchen = playing(rest, rest)
  tap_after(edit kitchen, [30, 270])
  expect kitchen.recipe.rhythm == Rhythm.written("..x.x...........", rest, rest)
  tap_after(edit kitchen, [510])
  expect kitchen.recipe.rhythm == Rhythm.written("......x.........", rest, rest)
}

test "a tap is answered by just one stroke, however early or late it is" {
  var kitchen = playing(each(rest, "....x..........."), rest)
  tap_after(edit kitchen, [each(55..70)])
  for _ in 0..6 { kitchen.tick() }
  expect kitchen.pot.marks.size == 1
}

test "the marks don't depend on the frame rate" {
  var smooth = Kitchen.empty(tunes.all[0].recipe), jerky = Kitchen.empty(tunes.all[0].recipe)
  for _ in 0..128 * 5 { _ = smooth.pass_time(1.0 / 128.0) }
  for _ in 0..4 * 5 { _ = jerky.pass_time(0.25) }
  expect smooth.pot == jerky.pot and smooth.pot.tick == 560
}
