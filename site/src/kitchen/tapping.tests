import ../fidgets { Meter }
import ../rhythm { Rhythm, Step, rest }

test "she puts a ragged pattern in time, in place of that part's old one" {
  var kitchen = playing("xxx.............", "x.......x.......")
  tap_after(edit kitchen, [65, 51, 52, 69])
  expect kitchen.recipe.rhythm == Rhythm.written("x...x...x..x....", "x.......x.......", rest)
}

test "taps add up until there's a long pause" {
  var kitchen = playing(rest, rest)
  tap_after(edit kitchen, [30, 270])
  expect kitchen.recipe.rhythm == Rhythm.written("..x.x...........", rest, rest)
  tap_after(edit kitchen, [510])
  expect kitchen.recipe.rhythm == Rhythm.written("......x.........", rest, rest)
}

test "a tap is answered by just one stroke, however early or late it is" {
  var kitchen = playing(each(rest, "....x..........."), rest)
  tap_after(edit kitchen, [each(55..70)])
  for _ in 0..6 { kitchen.tick() }
  expect kitchen.pot.marks.size == 1
}

test "so it is for each part, in every meter, and across the end of her phrase" {
  (part, size, is_known) = (parts[each(0..3)], each(12, 15, 16), each(true, false))
  var rhythm = Rhythm { steps: List.filled(size, Step {}) }
  rhythm.set(0, part, is_known)
  var waiting = Kitchen.empty(Recipe { rhythm, flame: 120, seed: 1 })
  for _ in 0..ticks_per_phrase - 5 { waiting.tick() }

  for _ in 0..15 {
    var kitchen = copy waiting
    _ = kitchen.tap(part)
    expect not kitchen.tap(part)  // A finger that bounces gets no second stroke.
    for _ in 0..20 { kitchen.tick() }
    expect kitchen.pot.marks.count(mark => mark.beat.voice == part and mark.age < 100) == 1
    waiting.tick()
  }
}

test "a pause ends a pattern after exactly a bar and a half" {
  (pause, clacks) = each((359, "..x.......x....."), (360, "..........x....."))
  var kitchen = playing(rest, rest)
  tap_after(edit kitchen, [30, pause])
  expect kitchen.recipe.rhythm == Rhythm.written(clacks, rest, rest)
}

test "there's been a pause only when no part at all has been tapped for a bar and a half" {
  var kitchen = playing(rest, rest)
  expect kitchen.has_paused(0)
  tap_after(edit kitchen, [30])
  for _ in 0..300 { kitchen.tick() }
  _ = kitchen.tap(:heel)
  for _ in 0..359 { kitchen.tick() }
  expect not kitchen.has_paused(0) and kitchen.has_paused(1)
}

// Taps the spoons at each of these times, while frames of this length go by. A busy page hears of a
// tap only after a `delay`. They're all in 1024ths of a second.
fn tap_between_frames(edit kitchen: Kitchen, times: [Int], frame: Int, delay: Int = 0) {
  var latest_frame = 0
  for time in times {
    while latest_frame + frame <= time + delay {
      _ = kitchen.pass_time(F64(frame) / 1024.0)
      latest_frame += frame
    }

    _ = kitchen.tap(:clack, offset: kitchen.offset_of(F64(time - latest_frame) / 1024.0))
  }
}

test "taps that are dead on time give her that pattern, even on a slow or busy page" {
  var kitchen = playing(rest, rest)
  times = [1, 4, 7, 9, 12, 15].map(step => step * 15 * 1024 / her_tempo)
  tap_between_frames(edit kitchen, times, each(17, 102, 205), delay: each(0, 200))
  expect kitchen.recipe.rhythm == Rhythm.written(".x..x..x.x..x..x", rest, rest)
}

test "so they do at the slowest tempo and the fastest" {
  var kitchen = playing(rest, rest)
  kitchen.set_tempo(each(60, 160))
  times = [1, 4, 7, 9, 12, 15].map(step => step * 15 * 1024 / kitchen.tempo)
  tap_between_frames(edit kitchen, times, each(17, 205), delay: each(0, 200))
  expect kitchen.recipe.rhythm == Rhythm.written(".x..x..x.x..x..x", rest, rest)
}

// How far a person may be off the beat, in 1024ths of a second.
type Slip = Int where -35 <= it <= 75

test "at any frame rate, she learns the steps that were meant, and plays each once" (
  meter: Meter,
  slips: [Slip?; 16],
  frame: Frame,
) {
  var meant = Rhythm { steps: List.filled(meter.size, Step {}) }, times = List<Int>()
  var kitchen = Kitchen.empty(Recipe { rhythm: meant, flame: 120, seed: 1 })
  for k in 0..meter.size {
    slip = slips[k] else continue
    step = 4 * meter.size - 5 + k  // Her phrase begins again partway through.
    meant.set(step, :clack, true)
    times.push(step * meant.ticks_per_step() * 1024 / her_tempo + slip)
  }

  tap_between_frames(edit kitchen, times, frame)
  expect kitchen.recipe.rhythm == meant

  last_tick = (5 * meter.size - 6) * meant.ticks_per_step()
  while kitchen.clock.ticks < last_tick { kitchen.tick() }
  expect kitchen.pot.marks.size == times.size
}
