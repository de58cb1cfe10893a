// She listens to one bar, and works out its tempo and its steps. Times are in milliseconds, and say
// when a key or a finger landed, so nothing here depends on the frames or on her present tempo.
import ./rhythm { Part, Parts, Rhythm, StepCount, Tempo, nearest_step, parts }

const shortest_bar = 1500
pub const longest_bar = 4000

pub data Tap { part: Part, time: Int }

// The first tap begins the bar. A bar that has run too long keeps its taps until the next one,
// since a busy page may yet hear of a press that was made in time.
pub data Lesson { taps: List<Tap> = [], has_missed: Bool = false }

// `opening` has the parts that she plays as she comes in.
pub data Bar { rhythm: Rhythm, tempo: Tempo, opening: Parts }

pub type Outcome = no_bar | too_short | learned(Bar)

pub fn Lesson.describe(self) -> Str {
  if @has_missed {
    "A bar lasts 1½ to 4 seconds. Try again."
  } else {
    "She’s listening. Play one bar."
  }
}

// How long the bar has lasted by then, unless none has begun or it has run too long.
pub fn Lesson.length_at(self, time: Int) -> Int? {
  claim result
    == if @taps.first() is some(first) and time - first.time <= 4000 {
      some(time - first.time)
    } else {
      none
    }

  length = time - (try @taps.first()).time
  if length <= longest_bar { length } else { none }
}

pub fn Lesson.hear(edit self, tap: Tap) {
  claim @taps == if (old self).length_at(tap.time) is none { [tap] } else { old @taps + [tap] }

  if @length_at(tap.time) is none { self = Lesson {} }
  @taps.push(tap)
}

// What comes of a press at this time.
pub fn Lesson.outcome(self, time: Int, count: StepCount) -> Outcome {
  claim match result {
    :no_bar => @length_at(time) is none
    :too_short => @length_at(time) is some(length) and length < 1500
    :learned(bar) => @length_at(time) is some(length)
      and length >= 1500
      and bar.rhythm.steps.size == count
      and bar.is_learned_from(@taps, length)
  }

  // She keeps up what I played.
  claim if result is :learned(bar) { keeps_up(bar.rhythm, @taps, time) }

  length = @length_at(time) else return :no_bar
  if length < shortest_bar { return :too_short }

  rhythm = put_in_time(@taps, length, count)
  var opening: Parts = rhythm.steps[0]
  for part in parts {
    is_just_tapped = @taps.any(tap => tap.part == part and 2 * count * (time - tap.time) <= length)
    if is_just_tapped { opening.set(part, false) }
  }

  :learned(Bar { rhythm, tempo: (240_000 + length / 2) / length, opening })
}

fn put_in_time(taps: [Tap], length: Int, count: StepCount) -> Rhythm {
  require length > 0 and taps.size > 0
  claim result.steps.size == count and has_just(result, taps, taps[0].time, length)
  claim keeps_up(result, taps, taps[0].time + length)

  start = taps[0].time
  var rhythm = Rhythm.silence(count)
  for at, tap in taps {
    invariant rhythm.steps.size == count and has_just(rhythm, taps[..at], start, length)

    rhythm.set(nearest_step(tap.time - start, length, count), tap.part, true)
  }

  prove every tap in taps {
    is_near(tap, nearest_step(tap.time - start, length, count), count, start, start + length)
  }

  rhythm
}

// The rhythm has each tap on its nearest step, and nothing else.
spec fn has_just(rhythm: Rhythm, taps: [Tap], start: Int, length: Int) -> Bool {
  count = rhythm.steps.size
  every k in 0..count {
    every part: Part {
      rhythm.steps[k].has(part) == any tap in taps {
        tap.part == part and nearest_step(tap.time - start, length, count).floor_mod(count) == k
      }
    }
  }
}

// The tempo is 240 ÷ the bar's seconds, rounded, and each tap is on its nearest step. She comes in
// with the first step, except for a part that was tapped within the last half step.
pub spec fn Bar.is_learned_from(self, taps: [Tap], length: Int) -> Bool {
  count = @rhythm.steps.size
  -length < 2 * (@tempo * length - 240_000) <= length
    and has_just(@rhythm, taps, taps[0].time, length)
    and every part: Part {
      @opening.has(part)
        == (@rhythm.steps[0].has(part) and every tap in taps {
          tap.part != part or 2 * count * (taps[0].time + length - tap.time) > length
        })
    }
}

// Every tap has its stroke within half a step, and the pattern has no other. The steps are
// numbered on through the bar's end, where the pattern begins again.
pub spec fn keeps_up(rhythm: Rhythm, taps: [Tap], end: Int) -> Bool {
  count = rhythm.steps.size
  every tap in taps {
    any number: Int {
      rhythm.step(number).has(tap.part) and is_near(tap, number, count, taps[0].time, end)
    }
  }
    and every k in 0..count {
      every part: Part {
        not rhythm.steps[k].has(part) or any tap in taps {
          tap.part == part and any number: Int {
            number.floor_mod(count) == k and is_near(tap, number, count, taps[0].time, end)
          }
        }
      }
    }
}

spec fn is_near(tap: Tap, number: Int, count: Int, start: Int, end: Int) -> Bool {
  2 * ((tap.time - start) * count - number * (end - start)).abs() <= end - start
}
