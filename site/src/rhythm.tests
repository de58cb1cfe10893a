// A line of sixteen steps with no stroke, for the tests that write out a rhythm.
pub const rest = "................"

const jig = Rhythm.written("x.....x.....", "x..x........", "...........x")

test "a written rhythm has its strokes where the crosses are" {
  expect jig.step(0) == Step { clack: true, heel: true }
  expect jig.step(1).is_rest()
  expect jig.step(3) == Step { heel: true }
  expect jig.step(-1) == Step { roll: true }
  expect jig.step(18) == Step { clack: true }
}

test "a step starts on just one tick" {
  expect jig.step_starting(60) == 3
  expect jig.step_starting(each(59, 61, 239)) is none
}

test "clearing a part leaves the others" {
  var rhythm = jig
  rhythm.clear(:clack)
  expect rhythm == Rhythm.written("............", "x..x........", "...........x")
  rhythm.clear(:heel)
  expect not rhythm.is_silent()
  rhythm.clear(:roll)
  expect rhythm.is_silent()
}

// The bar is 1600 long, so each of its steps is 100.
test nearest_step {
  0, 1600, 16    => 0
  49, 1600, 16   => 0
  50, 1600, 16   => 1
  1549, 1600, 16 => 15
  1550, 1600, 16 => 16
  1600, 1600, 16 => 16
}

test "in a new meter, halfway goes later, and two strokes may come to share a step" {
  reel = Rhythm.written("x.xx....x......x", "......x.........", "..............x.")
  expect reel.in_meter(12) == Rhythm.written("x.x...x....x", ".....x......", "...........x")
  expect jig.in_meter(15) == Rhythm.written("x.......x......", "x...x..........", "..............x")
}
