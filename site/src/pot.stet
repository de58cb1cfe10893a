// The marks on the soup, and the current that carries them. Other modules can't write a Pot's
// fields, so these methods are the only ways to make a mark or to move one.
import json { Json }
import ./recipe {
  Beat, Flame, PhraseTick, Recipe, Seed, longest_swing, lowest_flame, matching_flame,
  ticks_per_phrase,
}
import ./rhythm { Part, Voice, ticks_per_bar }
import ./trail { Trail }

// The current is one spiral groove, and the soup moves along it by the flame's number at each tick.
// A mark's journey runs from the spot where it's knocked up to the middle, where it sinks.
pub const turn = ticks_per_bar * matching_flame
pub const journey = 12 * turn

pub type Distance = Int where 0 <= it < journey

// `flame` and `seed` are those of the moment when the beat was played, `age` ticks ago.
pub data Mark { beat: Beat, flame: Flame, seed: Seed = 0, age: Size = 0, carried: Distance = 0 }
  where age <= carried

pub Mark is Json

// The marks run from the oldest to the newest.
pub type Pot {
  pub readonly tick: PhraseTick = 0,
  pub readonly marks: List<Mark> = [],
  pub readonly trail: Trail = Trail(),
  // How many ticks ago she last broke off to begin her phrase again, if she ever has.
  pub readonly since_restart: Size? = none,
}
  // A mark is exactly as old as its beat, unless she has broken off since.
  claim every mark in @marks {
    bar_tick_now(mark) == @tick % ticks_per_bar or (@since_restart is some(ago) and ago <= mark.age)
  }
  claim @since_restart is not some(ago) or @tick <= ago
  claim every mark in @marks { mark.carried >= mark.age * lowest_flame }
  claim are_in_order(@marks)
  // She plays a grace note only as a step begins, in one meter or another.
  claim every mark in @marks {
    if mark.beat.voice == :grace { mark.beat.tick % 5 == 0 or mark.beat.tick % 16 == 0 }
  }

// Where she'd be in the bar, if she had kept time since this mark.
pub spec fn bar_tick_now(mark: Mark) -> Int { (mark.beat.tick + mark.age) % ticks_per_bar }

// No voice has two marks from one tick, and an older mark has always been carried farther. She
// never breaks off between two grace notes that are less than a bar apart.
pub spec fn are_in_order(marks: [Mark]) -> Bool {
  every newer in 0..marks.size {
    every older in 0..newer { is_ahead(marks[older], marks[newer]) }
  }
}

pub spec fn is_ahead(older: Mark, newer: Mark) -> Bool {
  older.age - newer.age >= (if older.beat.voice == newer.beat.voice { 1 } else { 0 })
    and older.carried - newer.carried >= (older.age - newer.age) * lowest_flame
    and if older.beat.voice == :grace and newer.beat.voice == :grace {
      older.age - newer.age >= ticks_per_bar or bar_tick_now(older) == bar_tick_now(newer)
    }
}

pub fn Pot.new() -> Pot {
  claim result.marks.is_empty()

  Pot {}
}

// In one tick the current carries every mark, she plays whatever is due, and nothing else happens.
pub spec fn follows(before: Pot, after: Pot, recipe: Recipe) -> Bool {
  after.tick == (before.tick + 1) % ticks_per_phrase
    and after.marks == carry(before.marks, recipe.flame) + struck(recipe, after.tick)
    and after.trail == before.trail.after(recipe)
    and after.since_restart == before.since_restart.map(ago => ago + 1)
}

pub fn Pot.advance(edit self, recipe: Recipe) {
  claim follows(old self, self, recipe)

  @tick = (@tick + 1) % ticks_per_phrase
  @marks = carry(@marks, recipe.flame) + struck(recipe, @tick)
  @trail = @trail.after(recipe)
  if @since_restart is some(ago) { @since_restart = ago + 1 }
}

// Her phrase begins again, and every mark stays as it is.
pub fn Pot.restart_phrase(edit self) {
  claim @tick == 0 and @marks == old @marks and @trail == old @trail

  @tick = 0
  @since_restart = 0
}

// A knock adds one mark, at the spot, and nothing else happens.
pub spec fn is_knocked(before: Pot, after: Pot, part: Part, recipe: Recipe) -> Bool {
  (after.tick == before.tick and after.trail == before.trail)
    and after.marks.last() is some(mark)
    and after.marks == before.marks + [mark]
    and (mark.beat.voice == part and mark.carried == 0)
    and (mark.flame == recipe.flame and mark.seed == recipe.seed)
}

// She answers a tap with a stroke of her own, there and then.
pub fn Pot.knock(edit self, part: Part, recipe: Recipe) {
  proved require @ticks_since(part) != 0
  claim is_knocked(old self, self, part, recipe)

  beat = Beat { voice: part, tick: @tick % ticks_per_bar, swing: longest_swing }
  @marks.push(Mark { beat, flame: recipe.flame, seed: recipe.seed })
}

// How many ticks ago she last played this voice.
pub fn Pot.ticks_since(self, voice: Voice) -> Size? {
  claim if result is some(age) {
    @marks.any(mark => mark.beat.voice == voice and mark.age == age)
  }

  claim every mark in @marks {
    if mark.beat.voice == voice { result is some(age) and age <= mark.age }
  }

  @marks.last_where(mark => mark.beat.voice == voice)?.age
}

// Each beat makes one mark, at the spot.
pub fn struck(recipe: Recipe, tick: PhraseTick) -> List<Mark> {
  claim result.map(mark => mark.beat) == recipe.beats_at(tick)
  claim every mark in result { mark.carried == 0 and mark.age == 0 }
  claim every mark in result { mark.flame == recipe.flame and mark.seed == recipe.seed }

  recipe.beats_at(tick).map(beat => Mark { beat, flame: recipe.flame, seed: recipe.seed })
}

// The current invents no mark, and loses none before the middle.
pub fn carry(marks: [Mark], flame: Flame) -> List<Mark> {
  claim every later in result { marks.any(mark => mark.drifted(flame) == later) }
  claim result.size == marks.count(mark => mark.carried + flame < journey)

  marks.filter_map(mark => mark.drifted(flame))
}

// The same mark a tick later, or none if it has reached the middle and sunk.
pub fn Mark.drifted(self, flame: Flame) -> Mark? {
  claim (result is none) == (@carried + flame >= journey)
  claim if result is some(mark) { mark.beat == @beat and mark.carried == @carried + flame }
  claim if result is some(mark) {
    mark.flame == @flame and mark.seed == @seed and mark.age == @age + 1
  }

  carried = try Distance.of(@carried + flame)
  Mark { ..self, age: @age + 1, carried }
}
