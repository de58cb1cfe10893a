// Why no two marks lift the same speck.
part of puffs

spec fn specks_along(distance: Int, mark: Mark) -> Int {
  distance * lifted_by(mark.beat.voice).count / loop_length
}

// The speck that was at the spot when this mark was made.
spec fn speck_under(mark: Mark, flowed: Flowed) -> Int {
  specks_along(loop_length + lead_in + mark.carried - flowed, mark)
}

spec fn are_alike(a: Mark, b: Mark) -> Bool { a.beat.voice == b.beat.voice }

// Only grace notes can come so close that no speck passes between them, and then only two of them.
spec fn are_spaced(marks: [Mark], flowed: Flowed) -> Bool {
  every j in 0..marks.size {
    every i in 0..j {
      if are_alike(marks[i], marks[j]) {
        marks[i].carried >= marks[j].carried + lowest_flame
          and speck_under(marks[i], flowed) - speck_under(marks[j], flowed)
            >= (if marks[i].beat.voice == :grace { 0 } else { 1 })
          and every k in j + 1..marks.size {
            if are_alike(marks[j], marks[k]) {
              speck_under(marks[i], flowed) - speck_under(marks[k], flowed) >= 2
            }
          }
      }
    }
  }
}

proof fn marks_are_spaced(soup: Pot, flowed: Flowed) {
  claim are_spaced(soup.marks, flowed)

  spec marks = soup.marks
  prove every j in 0..marks.size {
    every i in 0..j {
      if are_alike(marks[i], marks[j]) {
        speck_under(marks[i], flowed) - speck_under(marks[j], flowed)
          >= (if marks[i].beat.voice == :grace { 0 } else { 1 })
      }
    }
  }

  prove every j in 0..marks.size {
    every i in 0..j {
      every k in j + 1..marks.size {
        if are_alike(marks[i], marks[j]) and are_alike(marks[j], marks[k]) {
          speck_under(marks[i], flowed) - speck_under(marks[k], flowed) >= 2
        }
      }
    }
  }
}

// Each share so far is what its mark is due, and ends before the older ones of its voice begin. One
// that starts a speck early still leaves room for the marks to come.
spec fn are_fair(all: [Share], marks: [Mark], flowed: Flowed) -> Bool {
  all.size <= marks.size and every j in 0..all.size {
    0 <= speck_under(marks[j], flowed) - all[j].start <= 1
      and is_due(all[j], marks, j)
      and every i in 0..j {
        if are_alike(marks[i], marks[j]) { all[j].start + all[j].size <= all[i].start }
      }
      and if all[j].start < speck_under(marks[j], flowed) {
        marks[j].beat.voice == :grace and every k in j + 1..marks.size {
          if are_alike(marks[j], marks[k]) { speck_under(marks[k], flowed) < all[j].start }
        }
      }
  }
}

spec fn are_apart(a: Puff, b: Puff) -> Bool { a.to <= b.from or b.to <= a.from }

spec fn are_all_apart(puffs: [Puff]) -> Bool {
  every j in 0..puffs.size {
    puffs[j].from < puffs[j].to and every i in 0..j { are_apart(puffs[i], puffs[j]) }
  }
}

// Two shares don't meet, even by the way round the back of the loop.
spec fn is_clear_of(newer: Share, older: Share) -> Bool {
  if are_alike(older.mark, newer.mark) {
    newer.start + newer.size <= older.start
      and older.start + older.size <= newer.start + lifted_by(newer.mark.beat.voice).count
  }
}

spec fn are_all_clear(all: [Share]) -> Bool {
  every j in 0..all.size {
    every i in 0..j { is_clear_of(all[j], all[i]) }
  }
}

proof fn two_shares_are_apart(newer: Share, older: Share) {
  require is_clear_of(newer, older)
  claim every a in puffs_of(older) {
    every b in puffs_of(newer) { are_apart(a, b) }
  } by {
    cases newer.mark.beat.voice
  }
}

proof fn clear_shares_are_apart(all: [Share]) {
  require are_all_clear(all)
  claim are_all_apart(all.flat_map(puffs_of))

  if all.size > 0 {
    spec last = all.size - 1
    clear_shares_are_apart(all[..last])
    prove every older in all[..last] {
      every a in puffs_of(older) {
        every b in puffs_of(all[last]) { are_apart(a, b) }
      }
    } by {
      two_shares_are_apart(all[last], older)
    }
  }
}

spec fn are_sorted_from(puffs: [Puff], all: [Share]) -> Bool {
  every share in all { puffs_of(share) returns _ }
    and is_permutation(puffs, all.flat_map(puffs_of))
    and every k in 1..puffs.size { puffs[k - 1].from <= puffs[k].from }
}

proof fn clear_shares_line_up(all: [Share], puffs: [Puff]) {
  require are_all_clear(all) and are_sorted_from(puffs, all)
  claim are_in_line(puffs)

  clear_shares_are_apart(all)
}

proof fn share_is_shown(all: [Share], puffs: [Puff], at: Size, rank: Size) {
  require are_sorted_from(puffs, all) and at < all.size and rank < all[at].size
  claim puffs.any(puff => shows(puff, all[at], rank))

  prove any puff in puffs_of(all[at]) { shows(puff, all[at], rank) } by {
    cases all[at].mark.beat.voice
  }

  prove all.flat_map(puffs_of).any(puff => shows(puff, all[at], rank))
}
