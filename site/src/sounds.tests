import ./kitchen { Kitchen }
import ./tunes

fn peak(sound: Sound) -> F32 { sound.samples().map(level => level.abs()).max() else 0 }

test "every sound can be heard, and ends in silence" {
  sound = each(Sound.stroke(:clack), :stroke(:heel), :stroke(:roll), :stroke(:grace), :hum(7))
  expect peak(sound) > 0.04 and sound.samples()[sample_count - 1].abs() < 0.001
}

test "all that she can do at once doesn't overload the speaker" {
  expect peak(:stroke(:clack)) + peak(:stroke(:heel)) + peak(:stroke(:roll)) + peak(:hum(0)) < 1
}

test "each beat sounds once, and she hums only along with her clacks" {
  var kitchen = Kitchen(tunes.all[0].recipe), plain = List<Sound>(), humming = List<Sound>()
  for _ in 0..35 {
    ticks = kitchen.pass_time(1.0 / 60.0)
    plain += cues(kitchen.pot, ticks, kitchen.tempo, false).map(cue => cue.sound)
    humming += cues(kitchen.pot, ticks, kitchen.tempo, true).map(cue => cue.sound)
  }

  expect plain == [:stroke(:clack), :stroke(:roll), :stroke(:clack), :stroke(:heel)]
  expect humming.filter(sound => sound is :hum(_)) == [:hum(4), :hum(7)]
}

test "a fresh beat waits for two ticks of her present tempo" {
  kitchen = Kitchen(tunes.all[0].recipe)
  expect cues(kitchen.pot, 1, 80, false).map(cue => cue.delay) == [0.025, 0.025]
}
