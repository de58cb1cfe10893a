import ../rhythm { rest }
import ../tunes

test "uneven frames neither gain time nor lose it" (frames: List<u8>, tempo: Tempo) {
  var kitchen = playing(rest, rest), elapsed = 0, ticks = 0
  kitchen.set_tempo(tempo)
  for frame in frames {
    ticks += kitchen.pass_time(F64(frame) / 1024.0)
    elapsed += frame
    expect ticks == elapsed * tempo / 1024 and 0.0 <= kitchen.clock.spare < 1.0
    expect kitchen.clock.time() == F32(elapsed) / 1024  // The steam takes no notice of her tempo.
  }
}

test "the marks don't depend on the frame rate" {
  var smooth = Kitchen.empty(tunes.all[0].recipe), jerky = Kitchen.empty(tunes.all[0].recipe)
  for _ in 0..128 * 5 { _ = smooth.pass_time(1.0 / 128.0) }
  for _ in 0..4 * 5 { _ = jerky.pass_time(0.25) }
  expect smooth.pot == jerky.pot and smooth.pot.tick == 560
}

test "nor do they when she works the flame herself" {
  frames_per_second = each(4, 32, 128)
  var kitchen = Kitchen.left_to_her()
  for _ in 0..20 * frames_per_second { _ = kitchen.pass_time(1.0 / F64(frames_per_second)) }

  // She halves the flame after eight bars, which is partway through a frame at the lower rates.
  var by_hand = Kitchen(tunes.all[0].recipe)
  for ticks in 0..20 * her_tempo {
    if ticks == 8 * ticks_per_bar { by_hand.recipe.flame = 60 }
    by_hand.tick()
  }

  expect kitchen.pot == by_hand.pot
}

test "the marks are the same at every tempo" (tempo: Tempo) {
  set_time_limit(120s)
  recipe = tunes.all[2].recipe
  var hers = Kitchen.empty(recipe), mine = Kitchen.empty(recipe)
  mine.set_tempo(tempo)
  for _ in 0..tempo { _ = hers.pass_time(0.125) }
  for _ in 0..her_tempo { _ = mine.pass_time(0.125) }
  expect mine.pot == hers.pot and mine.pot.marks.size > 50
}
