// Which specks each mark has lifted. The specks ride the current in a closed loop: up at the rim,
// round under the spot, down in the middle and back along the bottom. A beat lifts those of its
// own ingredient that passed the spot while she was winding up, so none is ever made or lost.
import ./current { in_turns }
import ./pot { Mark, journey, turn }
import ./rhythm { Voice }

// The soup wells up at the rim this far before it reaches the spot. The loop is a whole number of
// turns, so the broth doesn't jump when it begins again.
pub const lead_in = 2 * turn
pub const loop_length = lead_in + journey

// How far round the loop the soup has moved.
pub type Flowed = Int where 0 <= it < loop_length

// The specks are numbered, and each ingredient's are spaced evenly round the loop in that order.
pub const speck_count = 100_000

pub table Ingredient | first: Int | count: Int {
  pea                | 0          | 46_000
  carrot             | 46_000     | 20_000
  herb               | 66_000     | 24_000
  barley             | 90_000     | 10_000
}

pub table lifted_by(voice: Voice) -> Ingredient {
  :clack => :pea
  :heel  => :carrot
  :roll  => :herb
  :grace => :barley
}

// A puff has `size` specks. It holds those from `from` up to `to`, of which the first is its
// `skipped`th. That's all of them, unless it lies across the place where the numbers begin again.
pub data Puff {
  from: i32,
  to: i32,
  skipped: i32 = 0,
  size: i32,
  // How far it has been carried, and how much of the groove it was lifted from, both in turns.
  carried: F32,
  length: F32,
  age: F32,
  seed: i32,
}

// The puffs come in the order of their specks, so that a speck can search for its own.
pub fn lifted(marks: [Mark], flowed: Flowed) -> List<Puff> {
  marks.flat_map(mark => puffs_of(mark, flowed)).sorted_by(puff => puff.from)
}

fn puffs_of(mark: Mark, flowed: Flowed) -> List<Puff> {
  spec own = lifted_by(mark.beat.voice)

  // A beat always lifts something, and never another voice's ingredient.
  claim result.size > 0
  claim every puff in result { own.first <= puff.from < puff.to <= own.first + own.count }

  ingredient = lifted_by(mark.beat.voice)
  length = mark.beat.swing * mark.flame
  size = specks_in(length, ingredient)
  from = ingredient.first
    + specks_in((lead_in + mark.carried - flowed).floor_mod(loop_length), ingredient)
  to = min(from + size, ingredient.first + ingredient.count)
  puff = Puff {
    from: i32(from),
    to: i32(to),
    size: i32(size),
    carried: in_turns(mark.carried),
    length: in_turns(length),
    age: F32(mark.age),
    seed: i32(mark.seed),
  }

  if to == from + size { return [puff] }

  (first, skipped) = (i32(ingredient.first), i32(to - from))
  [puff, Puff { ..puff, from: first, to: first + puff.size - skipped, skipped }]
}

fn specks_in(distance: Flowed, ingredient: Ingredient) -> Int {
  distance * ingredient.count / loop_length
}
