// A recipe is all that a flower depends on. It says which beats she plays at each tick.
import json { Json }
import ./rhythm { BarTick, Part, Rhythm, Step, Voice, ticks_per_bar }

// At the matching flame the soup turns exactly once to a bar. Its speed is in proportion.
pub const matching_flame = 120
pub const lowest_flame = 30
pub const highest_flame = 150
pub type Flame = Int where lowest_flame <= it <= highest_flame

pub const seed_count = 1000
pub type Seed = Int where 0 <= it < seed_count

// Her ornaments come round again after a phrase of four bars.
pub const ticks_per_phrase = 4 * ticks_per_bar
pub type PhraseTick = Int where 0 <= it < ticks_per_phrase

// How many ticks she winds up for. The longer the swing, the harder the knock.
pub const longest_swing = 48
const grace_swing = 12
pub type Swing = Int where grace_swing <= it <= longest_swing

pub data Beat { voice: Voice, tick: BarTick, swing: Swing }
pub Beat is Json

pub data Recipe { rhythm: Rhythm, flame: Flame, seed: Seed }
pub Recipe is Json

pub fn Recipe.speed(self) -> Text {
  "{(F64(@flame) / F64(matching_flame)).to_fixed(3)} turns to a bar"
}

// She plays every stroke that she was taught, once and on its tick, and puts ornaments only in the
// rests.
pub fn Recipe.beats_at(self, tick: PhraseTick) -> List<Beat> {
  spec step = @rhythm.step_starting(tick % ticks_per_bar).map(number => @rhythm.step(number))

  claim result.all(beat => beat.tick == tick % ticks_per_bar)
  claim every part in rhythm.parts {
    result.any(beat => beat.voice == part) == (step?.has(part) == true)
  }

  claim result.all_distinct(beat => beat.voice)
  claim if result.any(beat => beat.voice == :grace) { step == Step {} }

  in_bar = tick % ticks_per_bar
  number = @rhythm.step_starting(in_bar) else return []
  if @rhythm.step(number).is_rest() and @is_ornamented(tick / ticks_per_bar, number) {
    return [Beat { voice: :grace, tick: in_bar, swing: grace_swing }]
  }

  var beats = List<Beat>()
  for part in rhythm.parts {
    if @rhythm.step(number).has(part) {
      beats.push(Beat { voice: part, tick: in_bar, swing: @swing_before(number, part) })
    }
  }

  beats
}

// A swing begins at the part's previous stroke, so a quick run is played lightly.
fn Recipe.swing_before(self, number: Size, part: Part) -> Swing {
  for back in 1..=3 {
    if @rhythm.step(number - back).has(part) {
      return min(back * @rhythm.ticks_per_step(), longest_swing)
    }
  }

  longest_swing
}

// She ornaments the second half of each phrase. The seed chooses whether she decorates the spoons
// or the heels, and whether just before each stroke, just after it, or both.
fn Recipe.is_ornamented(self, bar: Int, number: Size) -> Bool {
  leader: Part = if @seed % 2 == 0 { :clack } else { :heel }
  is_before = @seed % 3 != 1 and @rhythm.step(number + 1).has(leader)
  is_after = @seed % 3 != 2 and @rhythm.step(number - 1).has(leader)
  bar >= 2 and (is_before or is_after)
}
