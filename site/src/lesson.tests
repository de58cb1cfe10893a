import ./fidgets { Meter }
import ./rhythm { rest }

fn after_hearing(taps: [(Part, Int)]) -> Lesson {
  var lesson = Lesson {}
  for (part, time) in taps { lesson.hear(Tap { part, time }) }
  lesson
}

fn learned(taps: [(Part, Int)], end: Int, count: StepCount = 16) -> Bar {
  :learned(bar) = after_hearing(taps).outcome(end, count) else panic("she learned nothing")
  bar
}

test "she puts a ragged bar in time, at its own tempo" {
  taps: List<(Part, Int)> = [
    (:clack, 0), (:heel, 10), (:clack, 470), (:clack, 880), (:heel, 1230), (:roll, 1780),
  ]
  rhythm = Rhythm.written("x..x..x.........", "x.......x.......", "............x...")
  expect learned(taps, 2400)
    == Bar { rhythm, tempo: 100, opening: Parts { clack: true, heel: true } }
}

test "four steady clacks at 90 are four steps" {
  bar = learned([(:clack, 50_000), (:clack, 50_667), (:clack, 51_333), (:clack, 52_000)], 52_667)
  expect bar.rhythm == Rhythm.written("x...x...x...x...", rest, rest) and bar.tempo == 90
}

fn tempo_of(length: Int) -> Int { learned([(:heel, 0)], length).tempo }

test tempo_of {
  1500 => 160
  1502 => 160
  1505 => 159
  3840 => 63
  3841 => 62
  3990 => 60
  4000 => 60
}

test "a bar lasts from a second and a half to four" {
  expect after_hearing([(:roll, 100)]).outcome(1599, 16) == :too_short
  expect after_hearing([(:roll, 100)]).outcome(4101, 16) == :no_bar
  expect Lesson {}.outcome(2000, 16) == :no_bar
}

test "a tap after four seconds begins another bar" {
  expect learned([(:roll, 0), (:heel, 4001)], 7001).rhythm
    == Rhythm.written(rest, "x...............", rest)
  expect learned([(:roll, 0), (:heel, 4000)], 4000).rhythm.steps[0].roll
}

test "a tap in the last half step is on the first, and she doesn't play it again" {
  early = learned([(:heel, 0), (:clack, 0), (:clack, 1549)], 1600)
  expect early.rhythm.steps[15].clack and early.opening == Parts { clack: true, heel: true }
  late = learned([(:heel, 0), (:clack, 1550)], 1600)
  expect late.rhythm == Rhythm.written("x...............", "x...............", rest)
  expect late.opening == Parts { heel: true }
}

type Length = Int where 1500 <= it <= 4000

// A slow model, which tries each step of the bar, and its end too.
test "each tap goes to the nearest step of any bar" (
  meter: Meter,
  length: Length,
  first: Part,
  others: List<(Part, u16)>,
) {
  taps = [(first, 0)] + others.map(((part, time)) => (part, Int(time) % (length + 1)))
  var meant = Rhythm.silence(meter.size)
  for (part, time) in taps {
    places = List.filled_by(meter.size + 1, k => k)
    nearest = places.min_by(k => ((time * meter.size - k * length).abs(), -k)) else panic("none")
    meant.set(nearest, part, true)
  }

  bar = learned(taps.map(((part, time)) => (part, 7000 + time)), 7000 + length, count: meter.size)
  expect bar.rhythm == meant and (F64(bar.tempo) - 240_000.0 / F64(length)).abs() <= 0.5
}
