// What the tests in kitchen/ share.
import ./rhythm { Rhythm, rest }

fn playing(clacks: Str, heels: Str) -> Kitchen {
  Kitchen.empty(Recipe { rhythm: Rhythm.written(clacks, heels, rest), flame: 120, seed: 1 })
}

// Taps the spoons after each of these numbers of ticks.
fn tap_after(edit kitchen: Kitchen, waits: [Int]) {
  for ticks in waits {
    for _ in 0..ticks { kitchen.tick() }
    _ = kitchen.tap(:clack)
  }
}

// How long a frame may be, in 1024ths of a second.
type Frame = Int where 1 <= it <= 256
