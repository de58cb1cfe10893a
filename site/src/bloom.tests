import ./fidgets { Meter, Whim }
import ./kitchen { Kitchen }
import ./rhythm { rest }
import ./recipe { Flame, Seed }
import ./rhythm { Rhythm, her_tempo }
import ./tunes

test "each flame is judged by what it does to her first tune" {
  verdicts = [120, 60, 40, 96, 119, 121].map(flame => {
    kitchen = Kitchen(Recipe { ..tunes.all[0].recipe, flame })
    judge(kitchen.pot, kitchen.recipe)
  })

  expect verdicts == [:rosette(8), :rosette(16), :rosette(24), :rosette(10), :too_slow, :too_fast]
}

test "a new flower isn't open until it has replaced the old one" {
  var kitchen = Kitchen(tunes.all[0].recipe)
  if each(true, false) { kitchen.recipe.flame = 60 } else { kitchen.recipe = tunes.all[2].recipe }
  _ = kitchen.pass_time(15.0)
  expect judge(kitchen.pot, kitchen.recipe) == :opening
  _ = kitchen.pass_time(25.0)
  expect judge(kitchen.pot, kitchen.recipe) is :rosette(_)
}

test "an empty pot has no flower yet" { expect judge(Pot(), tunes.all[0].recipe) == :opening }

fn first_tune() -> Kitchen { Kitchen(tunes.all[0].recipe) }

// Lets time pass, and returns the verdict at the start and each one that it changes to.
fn verdicts_over(edit kitchen: Kitchen, seconds: Int) -> List<Bloom> {
  var verdicts: List<Bloom> = [judge(kitchen.pot, kitchen.recipe)]
  for _ in 0..seconds * her_tempo {
    kitchen.tick()
    verdict = judge(kitchen.pot, kitchen.recipe)
    if verdicts.last() != verdict { verdicts.push(verdict) }
  }

  verdicts
}

test "new petals aren't announced until they've grown" {
  var kitchen = first_tune()
  for number in [1, 3, 5, 7] { kitchen.recipe.rhythm.set(number, :heel, true) }
  expect verdicts_over(edit kitchen, 17) == [:opening]
  expect verdicts_over(edit kitchen, 3) == [:opening, :rosette(12)]
}

test "after a hush, the flower isn't open until the bare broth has gone by" {
  var kitchen = first_tune()
  for part in rhythm.parts { kitchen.recipe.rhythm.clear(part) }
  expect verdicts_over(edit kitchen, each(22, 5)) == [:silent]
  kitchen.recipe = tunes.after(kitchen.recipe.rhythm)
  expect verdicts_over(edit kitchen, 17) == [:opening]
  expect verdicts_over(edit kitchen, 3) == [:opening, :rosette(8)]
  expect verdicts_over(edit kitchen, 30) == [:rosette(8)]
}

test "a petal that's there already has to get its new herbs" {
  var kitchen = first_tune()
  kitchen.recipe.rhythm.set(0, :roll, true)
  expect verdicts_over(edit kitchen, 17) == [:opening]
  expect verdicts_over(edit kitchen, 3) == [:opening, :rosette(8)]
}

test "at half the flame, new petals take twice as long" {
  var kitchen = first_tune()
  kitchen.recipe.flame = 60
  expect verdicts_over(edit kitchen, 45) == [:opening, :rosette(16)]
  kitchen.recipe.rhythm.set(1, :heel, true)
  expect verdicts_over(edit kitchen, 36) == [:opening]
  expect verdicts_over(edit kitchen, 3) == [:opening, :rosette(18)]
}

test "a new seed leaves the flower open" {
  var kitchen = first_tune()
  kitchen.recipe.seed += 1
  expect verdicts_over(edit kitchen, 30) == [:rosette(8)]
}

test "a step that's taken back before she reaches it spoils nothing" {
  var kitchen = first_tune()
  kitchen.recipe.rhythm.set(9, :heel, true)
  expect verdicts_over(edit kitchen, 1) == [:opening]
  kitchen.recipe.rhythm.set(9, :heel, false)
  expect verdicts_over(edit kitchen, 3) == [:rosette(8)]
}

// At this flame a spoke meets the next step at each turn, so nine rests leave one bare for nine.
test "a petal isn't counted before it has a mark, even when the first nine turns are right" {
  rhythm = Rhythm.written(".xxxxxxx........", "................", "................")
  var kitchen = Kitchen.empty(Recipe { rhythm, flame: 128, seed: 0 })
  expect verdicts_over(edit kitchen, 60) == [:opening, :rosette(14), :rosette(15)]
}

type Small = Int where 0 <= it < 16

type Meddling =
  | toggle(step: Small, part: Part)
  | tap(Part)
  | hush
  | next_tune
  | flame(Small)
  | seed(Seed)
  | wait_ticks(u8)
  | wait_turns(Small)

type Meddlings = List<Meddling> where it.size <= 6

// Few flames line anything up, so they're drawn from these.
const flames: List<Flame> = [120, 60, 128, 96, 80, 150, 144, 119]

fn meddle(edit kitchen: Kitchen, meddling: Meddling) {
  match meddling {
    :toggle(number, part) => {
      is_played = kitchen.recipe.rhythm.step(number).has(part)
      kitchen.recipe.rhythm.set(number, part, not is_played)
    }
    :tap(part) => _ = kitchen.tap(part)
    :hush => for part in rhythm.parts { kitchen.recipe.rhythm.clear(part) }
    :next_tune => kitchen.recipe.rhythm = tunes.after(kitchen.recipe.rhythm).rhythm
    :flame(choice) => kitchen.recipe.flame = flames[choice % flames.size]
    :seed(seed) => kitchen.recipe.seed = seed
    :wait_ticks(ticks) => for _ in 0..ticks { kitchen.tick() }
    :wait_turns(turns) => for _ in 0..turns * turn / kitchen.recipe.flame { kitchen.tick() }
  }
}

// The spoon, heel and roll marks in so many turns from the spot.
fn strokes(soup: Pot, turns: Int) -> List<(Int, Int)> {
  soup.marks
    .filter(mark => mark.beat.voice != :grace and mark.carried < turns * turn)
    .map(mark => (Int(mark.carried), Int(mark.beat.voice)))
    .sorted()
}

test "whatever was done, there's a rosette just when the pot matches an undisturbed one" (
  meddlings: Meddlings,
) {
  set_time_limit(120s)
  var kitchen = first_tune()
  for meddling in meddlings { meddle(edit kitchen, meddling) }
  var undisturbed = Kitchen(Recipe { ..kitchen.recipe, seed: 1 })
  while undisturbed.pot.tick != kitchen.pot.tick { undisturbed.tick() }
  finished = judge(undisturbed.pot, kitchen.recipe)
  expect finished != :opening

  for ticks in 0..journey / kitchen.recipe.flame {
    if ticks % 37 == 0 {
      verdict = judge(kitchen.pot, kitchen.recipe)
      if finished is not :rosette(_) {
        expect verdict == finished
      } else if strokes(kitchen.pot, 9) == strokes(undisturbed.pot, 9) {
        present = Set.of(strokes(kitchen.pot, 12))
        shared = strokes(undisturbed.pot, 12).filter(stroke => present.has(stroke))
        expect verdict == :rosette(Set.of(shared.map(stroke => stroke.0 % turn)).size)
      } else {
        expect verdict == :opening
      }
    }

    kitchen.tick()
    undisturbed.tick()
  }
}

fn flames_lining_up(clacks: Str) -> List<Int> {
  rhythm = Rhythm.written(clacks, ".".repeat(clacks.size), ".".repeat(clacks.size))
  List.filled_by(121, k => 30 + k).filter(flame => lines_up(Recipe { rhythm, flame, seed: 0 }))
}

// A lone stroke has only the six flames that suit any pattern, and a full bar has all that there
// are.
test flames_lining_up {
  "x..........."     => [30, 40, 48, 60, 80, 120]
  "x..x........"     => [30, 32, 40, 48, 60, 80, 96, 120]
  "xxxxxxxxxxxx"     => [30, 32, 36, 40, 45, 48, 60, 64, 72, 80, 90, 96, 120, 144]
  "xxxxxxxxxxxxxxx"  => [30, 36, 40, 45, 48, 50, 60, 72, 75, 80, 90, 100, 120, 144, 150]
  "xxxxxx.........." => [30, 40, 48, 60, 80, 120]
  "xxxxxxxxxxxxxxxx" => [30, 32, 40, 48, 60, 64, 80, 96, 120, 128]
}

// At this flame a potful has 4.8 of its marks to a spoke.
test "two clacks that are three steps apart get the same verdict, wherever in the bar they come" {
  rhythm = Rhythm.written(each("..x..x.........", "...x..x........"), rest[..15], rest[..15])
  kitchen = Kitchen(Recipe { rhythm, flame: 100, seed: 0 })
  expect judge(kitchen.pot, kitchen.recipe) == :too_slow
}

test "the same flames line a pattern up, whichever step it's begun on" (
  meter: Meter,
  chosen: [Small; 4],
  are_rests: Bool,
  shift: Small,
) {
  set_time_limit(120s)
  clacks =
    List.filled_by(meter.size, k => if chosen.has(k) == are_rests { "." } else { "x" }).join("")
  first = shift % meter.size
  expect flames_lining_up(clacks[first..] + clacks[..first]) == flames_lining_up(clacks)
}

test "at those six flames, any pattern opens, with so many petals to each step" (
  whim: Whim,
  choice: u8,
) {
  set_time_limit(120s)
  (flame, petals_per_step) = [(120, 1), (80, 3), (60, 2), (48, 5), (40, 3), (30, 4)][choice % 6]
  kitchen = Kitchen(Recipe { ..whim.recipe(), flame })
  is_played = kitchen.recipe.rhythm.steps.map(step => step.clack or step.heel or step.roll)
  var played = is_played.count(step => step)

  // When two turns take three bars or five, steps that are half a bar apart share their petals.
  if flame is 80 | 48 and is_played.size % 2 == 0 {
    half = is_played.size / 2
    played -= List.filled_by(half, k => k).count(k => is_played[k] and is_played[k + half])
  }

  expected: Bloom = if played == 0 { :silent } else { :rosette(played * petals_per_step) }
  expect judge(kitchen.pot, kitchen.recipe) == expected
}
