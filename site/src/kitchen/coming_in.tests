import ../rhythm { Rhythm, rest }

// A busy page may hear of a press only after a later frame.
type Press = Int where -256 <= it <= 256

const my_bar = Bar {
  rhythm: Rhythm.written("x..x..x.........", "x.......x.......", rest),
  tempo: 128,
  opening: Parts { clack: true, heel: true },
}

test "her phrase is timed from the press, wherever that falls among the frames" (
  tempo: Tempo,
  frame: Frame,
  press: Press,
) {
  var kitchen = playing(rest, rest)
  kitchen.set_tempo(tempo)
  _ = kitchen.pass_time(1.0 + F64(frame) / 1024.0)
  (flowed, spare) = (kitchen.flowed, kitchen.clock.spare)
  expect kitchen.come_in(my_bar, F64(press) / 1024.0) == [:clack, :heel]
  expect kitchen.flowed == flowed and kitchen.clock.spare == spare

  // At this tempo a tick is 8 of these units.
  for since_press in frame - press..2000 by frame {
    _ = kitchen.pass_time(F64(frame) / 1024.0)
    expect kitchen.pot.tick == max(since_press, 0) / 8 and 0.0 <= kitchen.clock.spare < 1.0
  }
}

test "as she comes in, the marks stay where they are, and no tick gets two of a kind" {
  var kitchen = playing("x.x.x.x.x.x.x.x.", rest)
  for _ in 0..570 { kitchen.tick() }
  before = kitchen.pot.marks
  expect kitchen.come_in(my_bar, 0.0) == [:heel]
  expect kitchen.pot.marks[..before.size] == before and kitchen.pot.marks.size == before.size + 1
  expect not kitchen.strike(:heel) and kitchen.strike(:roll)
}

test "every part then counts as just tapped, for a bar and a half" {
  (pause, clacks) = each((359, "x..x..x.x......."), (360, "........x......."))
  var kitchen = playing(rest, rest)
  _ = kitchen.come_in(Bar { ..my_bar, opening: Parts {} }, 0.0)
  tap_after(edit kitchen, [pause])
  expect kitchen.recipe.rhythm == Rhythm.written(clacks, "x.......x.......", rest)
}

test "a tap before the next frame is timed from the press too" {
  var kitchen = playing(rest, rest)
  _ = kitchen.come_in(my_bar, 0.125)
  _ = kitchen.tap(:roll, offset: kitchen.offset_of(0.24))
  expect kitchen.recipe.rhythm.steps.find_where(step => step.roll) == 1
}
