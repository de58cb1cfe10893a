import ../fidgets { Whim }
import ../rhythm { rest }

// Each is a part to switch, and then the ticks that pass.
type Switches = List<(Part, u8)> where it.size <= 12

test "she plays as if the steps of a part that sits out weren't ticked, and loses none" (
  whim: Whim,
  switches: Switches,
) {
  set_time_limit(120s)
  var kitchen = Kitchen.empty(whim.recipe()), by_hand = Kitchen.empty(whim.recipe())
  var out = Set<Part>()
  for (part, ticks) in switches {
    kitchen.switch_part(part)
    if out.has(part) { _ = out.swap_remove(part) } else { _ = out.add(part) }
    by_hand.recipe = whim.recipe()
    for silent in out { by_hand.recipe.rhythm.clear(silent) }

    for _ in 0..ticks {
      kitchen.tick()
      by_hand.tick()
    }

    expect kitchen.pot == by_hand.pot and kitchen.recipe == whim.recipe()
  }
}

test "a part that's back is played from its next step, and not for one that has begun" {
  (back_at, played) = each((29, [30, 60][..]), (30, [60][..]))
  var kitchen = playing("x.x.x...........", rest)
  kitchen.switch_part(:clack)
  for tick in 0..100 {
    if tick == back_at { kitchen.switch_part(:clack) }
    kitchen.tick()
  }

  expect kitchen.pot.marks.map(mark => Int(mark.beat.tick)) == played
}

test "a tap brings back just its own part, however early or late, and comes to one stroke" {
  var kitchen = playing("....x...........", "....x...........")
  for part in parts { kitchen.switch_part(part) }
  tap_after(edit kitchen, [each(55..70)])
  for _ in 0..6 { kitchen.tick() }
  expect kitchen.pot.marks.map(mark => mark.beat.voice) == [:clack]
  expect kitchen.sitting_out == Parts { heel: true, roll: true }
}
