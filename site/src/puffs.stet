// Which specks each mark has lifted. The specks ride the current in a closed loop: up at the rim,
// round under the spot, down in the middle and back along the bottom. A beat lifts those of its
// own ingredient that passed the spot while she was winding up, so none is ever made or lost.
import ./current { in_turns }
import ./pot { Mark, Pot, journey, turn }
import ./recipe { highest_flame, longest_swing, lowest_flame }
import ./rhythm { Voice }

part proofs/puffs

// The soup wells up at the rim this far before it reaches the spot. The loop is a whole number of
// turns, so the broth doesn't jump when it begins again.
pub const lead_in = 2 * turn
pub const loop_length = lead_in + journey

// How far round the loop the soup has moved.
pub type Flowed = Int where 0 <= it < loop_length

// The specks are numbered, and each ingredient's are spaced evenly round the loop in that order.
pub const speck_count = 100_000

pub table Ingredient | first: Int | count: Int {
  pea                | 0          | 46_000
  carrot             | 46_000     | 20_000
  herb               | 66_000     | 24_000
  barley             | 90_000     | 10_000
}

pub table lifted_by(voice: Voice) -> Ingredient {
  :clack => :pea
  :heel  => :carrot
  :roll  => :herb
  :grace => :barley
}

claim lifted_by(:clack) == :pea and lifted_by(:heel) == :carrot and lifted_by(:roll) == :herb

// A puff has `size` specks. It holds those from `from` up to `to`, of which the first is its
// `skipped`th. That's all of them, unless it lies across the place where the numbers begin again.
pub data Puff {
  from: i32,
  to: i32,
  skipped: i32 = 0,
  size: i32,
  // How far it has been carried, and how much of the groove it was lifted from, both in turns.
  carried: F32,
  length: F32,
  age: F32,
  seed: i32,
}

// A mark lifts `size` specks, from this `length` of the groove. `start` counts along its
// ingredient's specks, and goes on counting where their numbers begin again.
data Share { mark: Mark, length: Size, start: Int, size: Int }
  where length <= longest_swing * highest_flame and 0 < size <= lifted_by(mark.beat.voice).count

// A mark is due the specks that passed during her swing, or since its voice's last mark if that's
// later. A grace note may lend one of them to the next, which is how each gets at least one.
spec fn is_due(share: Share, marks: [Mark], at: Int) -> Bool {
  mark = marks.get(at) else return false
  due = specks_along(share.length, mark)
  share.mark == mark
    and share.length <= mark.beat.swing * mark.flame
    and every older in 0..at {
      if are_alike(marks[older], mark) { mark.carried + share.length <= marks[older].carried }
    }
    and (share.length == mark.beat.swing * mark.flame or any older in 0..at {
      are_alike(marks[older], mark) and mark.carried + share.length == marks[older].carried
    })
    and if mark.beat.voice == :grace {
      due - 1 <= share.size <= max(due, 1)
    } else {
      share.size == due
    }
}

spec fn speck_number(share: Share, rank: Int) -> Int {
  own = lifted_by(share.mark.beat.voice)
  own.first + (share.start + rank).floor_mod(own.count)
}

// The puff is this share's own, has been carried as far as its mark, and holds its `rank`th speck.
spec fn shows(puff: Puff, share: Share, rank: Int) -> Bool {
  number = speck_number(share, rank)
  puff.from <= number < puff.to
    and number - puff.from + puff.skipped == rank
    and (puff.size == share.size and puff.seed == share.mark.seed)
    and identical(puff.age, F32(share.mark.age))
    and identical(puff.carried, F32(share.mark.carried) / F32(turn))
}

spec fn are_in_line(puffs: [Puff]) -> Bool {
  every j in 0..puffs.size {
    puffs[j].from < puffs[j].to and every i in 0..j { puffs[i].to <= puffs[j].from }
  }
}

// In any pot, each speck that a mark is due is in that mark's puff, and in no other.
pub proof fn every_mark_shows(soup: Pot, flowed: Flowed, at: Size, rank: Size) {
  require at < soup.marks.size
  require shares(soup.marks, flowed) returns _ and lifted(soup.marks, flowed) returns _

  spec all = shares(soup.marks, flowed)
  spec puffs = lifted(soup.marks, flowed)
  claim is_due(all[at], soup.marks, at) and all[at].size > 0
  claim if rank < all[at].size { puffs.any(puff => shows(puff, all[at], rank)) }
  claim are_in_line(puffs)

  marks_are_spaced(soup, flowed)
  clear_shares_line_up(all, puffs)
  if rank < all[at].size { share_is_shown(all, puffs, at, rank) }
}

// The puffs come in the order of their specks, so that a speck can search for its own.
pub fn lifted(marks: [Mark], flowed: Flowed) -> List<Puff> {
  claim are_sorted_from(result, shares(marks, flowed))

  shares(marks, flowed).flat_map(puffs_of).sorted_by(puff => puff.from)
}

pub fn puff_holding(number: i32, puffs: [Puff]) -> Puff? {
  claim if result is some(found) { found.from <= number < found.to }
  claim if are_in_line(puffs) {
    every puff in puffs {
      if puff.from <= number < puff.to { identical(result, some(puff)) }
    }
  }

  after = puffs.partition_point(puff => puff.from <= number)
  if after > 0 and number < puffs[after - 1].to { puffs[after - 1] } else { none }
}

fn shares(marks: [Mark], flowed: Flowed) -> List<Share> {
  claim result.size == marks.size
  claim if are_spaced(marks, flowed) { are_fair(result, marks, flowed) }

  var all = List<Share>()
  for at, mark in marks {
    invariant all.size == at
    invariant if are_spaced(marks, flowed) { are_fair(all, marks, flowed) }

    var share = full_share(mark, flowed)
    if all.find_last_where(other => other.mark.beat.voice == mark.beat.voice) is some(previous) {
      share = share.behind(all[previous])
    }

    all.push(share)
  }

  all
}

fn full_share(mark: Mark, flowed: Flowed) -> Share {
  ingredient = lifted_by(mark.beat.voice)
  length = mark.beat.swing * mark.flame
  start = specks_in(loop_length + lead_in + mark.carried - flowed, ingredient)
  Share { mark, length, start, size: specks_in(length, ingredient) }
}

// After a late tap, a new rhythm or a raised flame, less soup may have passed than a full swing
// would lift. If not one speck has, the mark takes the next that's coming.
fn Share.behind(self, previous: Share) -> Share {
  length = (previous.mark.carried - @mark.carried).clamp(0, @length)
  start = min(@start, previous.start - 1)
  size = specks_in(length, lifted_by(@mark.beat.voice)).clamp(1, previous.start - start)
  Share { mark: @mark, length, start, size }
}

fn puffs_of(share: Share) -> List<Puff> {
  spec own = lifted_by(share.mark.beat.voice)

  // A beat always lifts something, and never another voice's ingredient.
  claim result.size > 0
  claim every puff in result { own.first <= puff.from < puff.to <= own.first + own.count }

  Share { mark, length, start, size } = share
  ingredient = lifted_by(mark.beat.voice)
  from = ingredient.first + start.floor_mod(ingredient.count)
  to = min(from + size, ingredient.first + ingredient.count)
  puff = Puff {
    from: i32(from),
    to: i32(to),
    size: i32(size),
    carried: in_turns(mark.carried),
    length: in_turns(length),
    age: F32(mark.age),
    seed: i32(mark.seed),
  }

  if to == from + size { return [puff] }

  (first, skipped) = (i32(ingredient.first), i32(to - from))
  [puff, Puff { ..puff, from: first, to: first + puff.size - skipped, skipped }]
}

fn specks_in(distance: Size, ingredient: Ingredient) -> Int {
  distance * ingredient.count / loop_length
}
