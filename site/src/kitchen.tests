import ./fidgets { Meter, Whim }
import ./rhythm { Rhythm, Step }
import ./tunes

const rest = "................"

fn playing(clacks: Str, heels: Str) -> Kitchen {
  Kitchen.empty(Recipe { rhythm: Rhythm.written(clacks, heels, rest), flame: 120, seed: 1 })
}

// Taps the spoons after each of these numbers of ticks.
fn tap_after(edit kitchen: Kitchen, waits: [Int]) {
  for ticks in waits {
    for _ in 0..ticks { kitchen.tick() }
    _ = kitchen.tap(:clack)
  }
}

test "she puts a ragged pattern in time, in place of that part's old one" {
  var kitchen = playing("xxx.............", "x.......x.......")
  tap_after(edit kitchen, [65, 51, 52, 69])
  expect kitchen.recipe.rhythm == Rhythm.written("x...x...x..x....", "x.......x.......", rest)
}

test "taps add up until there's a long pause" {
  var kitchen = playing(rest, rest)
  tap_after(edit kitchen, [30, 270])
  expect kitchen.recipe.rhythm == Rhythm.written("..x.x...........", rest, rest)
  tap_after(edit kitchen, [510])
  expect kitchen.recipe.rhythm == Rhythm.written("......x.........", rest, rest)
}

test "a tap is answered by just one stroke, however early or late it is" {
  var kitchen = playing(each(rest, "....x..........."), rest)
  tap_after(edit kitchen, [each(55..70)])
  for _ in 0..6 { kitchen.tick() }
  expect kitchen.pot.marks.size == 1
}

test "so it is for each part, in every meter, and across the end of her phrase" {
  (part, size, is_known) = (parts[each(0..3)], each(12, 15, 16), each(true, false))
  var rhythm = Rhythm { steps: List.filled(size, Step {}) }
  rhythm.set(0, part, is_known)
  var waiting = Kitchen.empty(Recipe { rhythm, flame: 120, seed: 1 })
  for _ in 0..ticks_per_phrase - 5 { waiting.tick() }

  for _ in 0..15 {
    var kitchen = copy waiting
    _ = kitchen.tap(part)
    expect not kitchen.tap(part)  // A finger that bounces gets no second stroke.
    for _ in 0..20 { kitchen.tick() }
    expect kitchen.pot.marks.count(mark => mark.beat.voice == part and mark.age < 100) == 1
    waiting.tick()
  }
}

test "a pause ends a pattern after exactly a bar and a half" {
  (pause, clacks) = each((359, "..x.......x....."), (360, "..........x....."))
  var kitchen = playing(rest, rest)
  tap_after(edit kitchen, [30, pause])
  expect kitchen.recipe.rhythm == Rhythm.written(clacks, rest, rest)
}

test "uneven frames neither gain time nor lose it" (frames: List<u8>, tempo: Tempo) {
  var kitchen = playing(rest, rest), elapsed = 0, ticks = 0
  kitchen.set_tempo(tempo)
  for frame in frames {
    ticks += kitchen.pass_time(F64(frame) / 1024.0)
    elapsed += frame
    expect ticks == elapsed * tempo / 1024 and 0.0 <= kitchen.clock.spare < 1.0
    expect kitchen.clock.time() == F32(elapsed) / 1024  // The steam takes no notice of her tempo.
  }
}

test "the marks don't depend on the frame rate" {
  var smooth = Kitchen.empty(tunes.all[0].recipe), jerky = Kitchen.empty(tunes.all[0].recipe)
  for _ in 0..128 * 5 { _ = smooth.pass_time(1.0 / 128.0) }
  for _ in 0..4 * 5 { _ = jerky.pass_time(0.25) }
  expect smooth.pot == jerky.pot and smooth.pot.tick == 560
}

test "nor do they when she works the flame herself" {
  frames_per_second = each(4, 32, 128)
  var kitchen = Kitchen.left_to_her()
  for _ in 0..20 * frames_per_second { _ = kitchen.pass_time(1.0 / F64(frames_per_second)) }

  // She halves the flame after eight bars, which is partway through a frame at the lower rates.
  var by_hand = Kitchen(tunes.all[0].recipe)
  for ticks in 0..20 * her_tempo {
    if ticks == 8 * ticks_per_bar { by_hand.recipe.flame = 60 }
    by_hand.tick()
  }

  expect kitchen.pot == by_hand.pot
}

test "the marks are the same at every tempo" (tempo: Tempo) {
  set_time_limit(120s)
  recipe = tunes.all[2].recipe
  var hers = Kitchen.empty(recipe), mine = Kitchen.empty(recipe)
  mine.set_tempo(tempo)
  for _ in 0..tempo { _ = hers.pass_time(0.125) }
  for _ in 0..her_tempo { _ = mine.pass_time(0.125) }
  expect mine.pot == hers.pot and mine.pot.marks.size > 50
}

// Taps the spoons at each of these times, while frames of this length go by. A busy page hears of a
// tap only after a `delay`. They're all in 1024ths of a second.
fn tap_between_frames(edit kitchen: Kitchen, times: [Int], frame: Int, delay: Int = 0) {
  var latest_frame = 0
  for time in times {
    while latest_frame + frame <= time + delay {
      _ = kitchen.pass_time(F64(frame) / 1024.0)
      latest_frame += frame
    }

    _ = kitchen.tap(:clack, offset: kitchen.offset_of(F64(time - latest_frame) / 1024.0))
  }
}

test "taps that are dead on time give her that pattern, even on a slow or busy page" {
  var kitchen = playing(rest, rest)
  times = [1, 4, 7, 9, 12, 15].map(step => step * 15 * 1024 / her_tempo)
  tap_between_frames(edit kitchen, times, each(17, 102, 205), delay: each(0, 200))
  expect kitchen.recipe.rhythm == Rhythm.written(".x..x..x.x..x..x", rest, rest)
}

test "so they do at the slowest tempo and the fastest" {
  var kitchen = playing(rest, rest)
  kitchen.set_tempo(each(60, 160))
  times = [1, 4, 7, 9, 12, 15].map(step => step * 15 * 1024 / kitchen.tempo)
  tap_between_frames(edit kitchen, times, each(17, 205), delay: each(0, 200))
  expect kitchen.recipe.rhythm == Rhythm.written(".x..x..x.x..x..x", rest, rest)
}

// How far a person may be off the beat, and how long a frame may be, in 1024ths of a second.
type Slip = Int where -35 <= it <= 75
type Frame = Int where 1 <= it <= 256

test "at any frame rate, she learns the steps that were meant, and plays each once" (
  meter: Meter,
  slips: [Slip?; 16],
  frame: Frame,
) {
  var meant = Rhythm { steps: List.filled(meter.size, Step {}) }, times = List<Int>()
  var kitchen = Kitchen.empty(Recipe { rhythm: meant, flame: 120, seed: 1 })
  for k in 0..meter.size {
    slip = slips[k] else continue
    step = 4 * meter.size - 5 + k  // Her phrase begins again partway through.
    meant.set(step, :clack, true)
    times.push(step * meant.ticks_per_step() * 1024 / her_tempo + slip)
  }

  tap_between_frames(edit kitchen, times, frame)
  expect kitchen.recipe.rhythm == meant

  last_tick = (5 * meter.size - 6) * meant.ticks_per_step()
  while kitchen.clock.ticks < last_tick { kitchen.tick() }
  expect kitchen.pot.marks.size == times.size
}

test "there's been a pause only when no part at all has been tapped for a bar and a half" {
  var kitchen = playing(rest, rest)
  expect kitchen.has_paused(0)
  tap_after(edit kitchen, [30])
  for _ in 0..300 { kitchen.tick() }
  _ = kitchen.tap(:heel)
  for _ in 0..359 { kitchen.tick() }
  expect not kitchen.has_paused(0) and kitchen.has_paused(1)
}

// A busy page may hear of a press only after a later frame.
type Press = Int where -256 <= it <= 256

const my_bar = Bar {
  rhythm: Rhythm.written("x..x..x.........", "x.......x.......", rest),
  tempo: 128,
  opening: Parts { clack: true, heel: true },
}

test "her phrase is timed from the press, wherever that falls among the frames" (
  tempo: Tempo,
  frame: Frame,
  press: Press,
) {
  var kitchen = playing(rest, rest)
  kitchen.set_tempo(tempo)
  _ = kitchen.pass_time(1.0 + F64(frame) / 1024.0)
  (flowed, spare) = (kitchen.flowed, kitchen.clock.spare)
  expect kitchen.come_in(my_bar, F64(press) / 1024.0) == [:clack, :heel]
  expect kitchen.flowed == flowed and kitchen.clock.spare == spare

  // At this tempo a tick is 8 of these units.
  for since_press in frame - press..2000 by frame {
    _ = kitchen.pass_time(F64(frame) / 1024.0)
    expect kitchen.pot.tick == max(since_press, 0) / 8 and 0.0 <= kitchen.clock.spare < 1.0
  }
}

test "as she comes in, the marks stay where they are, and no tick gets two of a kind" {
  var kitchen = playing("x.x.x.x.x.x.x.x.", rest)
  for _ in 0..570 { kitchen.tick() }
  before = kitchen.pot.marks
  expect kitchen.come_in(my_bar, 0.0) == [:heel]
  expect kitchen.pot.marks[..before.size] == before and kitchen.pot.marks.size == before.size + 1
  expect not kitchen.strike(:heel) and kitchen.strike(:roll)
}

test "every part then counts as just tapped, for a bar and a half" {
  (pause, clacks) = each((359, "x..x..x.x......."), (360, "........x......."))
  var kitchen = playing(rest, rest)
  _ = kitchen.come_in(Bar { ..my_bar, opening: Parts {} }, 0.0)
  tap_after(edit kitchen, [pause])
  expect kitchen.recipe.rhythm == Rhythm.written(clacks, "x.......x.......", rest)
}

test "a tap before the next frame is timed from the press too" {
  var kitchen = playing(rest, rest)
  _ = kitchen.come_in(my_bar, 0.125)
  _ = kitchen.tap(:roll, offset: kitchen.offset_of(0.24))
  expect kitchen.recipe.rhythm.steps.find_where(step => step.roll) == 1
}

// Each is a part to switch, and then the ticks that pass.
type Switches = List<(Part, u8)> where it.size <= 12

test "she plays as if the steps of a part that sits out weren't ticked, and loses none" (
  whim: Whim,
  switches: Switches,
) {
  set_time_limit(120s)
  var kitchen = Kitchen.empty(whim.recipe()), by_hand = Kitchen.empty(whim.recipe())
  var out = Set<Part>()
  for (part, ticks) in switches {
    kitchen.switch_part(part)
    if out.has(part) { _ = out.swap_remove(part) } else { _ = out.add(part) }
    by_hand.recipe = whim.recipe()
    for silent in out { by_hand.recipe.rhythm.clear(silent) }

    for _ in 0..ticks {
      kitchen.tick()
      by_hand.tick()
    }

    expect kitchen.pot == by_hand.pot and kitchen.recipe == whim.recipe()
  }
}

test "a part that's back is played from its next step, and not for one that has begun" {
  (back_at, played) = each((29, [30, 60][..]), (30, [60][..]))
  var kitchen = playing("x.x.x...........", rest)
  kitchen.switch_part(:clack)
  for tick in 0..100 {
    if tick == back_at { kitchen.switch_part(:clack) }
    kitchen.tick()
  }

  expect kitchen.pot.marks.map(mark => Int(mark.beat.tick)) == played
}

test "a tap brings back just its own part, however early or late, and comes to one stroke" {
  var kitchen = playing("....x...........", "....x...........")
  for part in parts { kitchen.switch_part(part) }
  tap_after(edit kitchen, [each(55..70)])
  for _ in 0..6 { kitchen.tick() }
  expect kitchen.pot.marks.map(mark => mark.beat.voice) == [:clack]
  expect kitchen.sitting_out == Parts { heel: true, roll: true }
}
