// What she cooks when nobody else is minding the pot.
import ./recipe { Flame, Recipe }
import ./rhythm { ticks_per_bar }
import ./tunes

data Course { tune: Size, flame: Flame, bars: Int }

// She often misses the flame at first, which winds the petals into a spiral.
const courses = [
  Course { tune: 0, flame: 120, bars: 8 },
  Course { tune: 0, flame: 60, bars: 28 },
  Course { tune: 2, flame: 111, bars: 16 },
  Course { tune: 2, flame: 120, bars: 16 },
  Course { tune: 2, flame: 60, bars: 28 },
  Course { tune: 4, flame: 123, bars: 16 },
  Course { tune: 4, flame: 120, bars: 16 },
  Course { tune: 1, flame: 96, bars: 20 },
  Course { tune: 6, flame: 116, bars: 16 },
  Course { tune: 6, flame: 60, bars: 28 },
  Course { tune: 5, flame: 137, bars: 12 },
  Course { tune: 5, flame: 120, bars: 16 },
  Course { tune: 3, flame: 80, bars: 24 },
  Course { tune: 0, flame: 118, bars: 12 },
  Course { tune: 0, flame: 120, bars: 8 },
]

pub fn recipe_after(ticks: Int) -> Recipe {
  claim never panics

  var bars = ticks / ticks_per_bar % courses.sum(course => course.bars)
  for at, course in courses {
    invariant bars < courses[at..].sum(later => later.bars)

    if bars < course.bars {
      return Recipe { ..tunes.all[course.tune].recipe, flame: course.flame }
    }

    bars -= course.bars
  }

  panic("the courses fill all the bars")
}
