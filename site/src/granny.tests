import ./fidgets { Fidget, Whim }
import ./kitchen { Kitchen }
import ./recipe { Recipe, Seed, highest_flame, ticks_per_phrase }
import ./rhythm { Rhythm, Step }

fn is_striking(pose: Pose, voice: Voice) -> Bool {
  match voice {
    :clack => (spoons(pose) - knee(pose, 1)).length() < 0.01
    :heel => heel(pose, -1).y == board_top and heel(pose, 1).y == board_top
    :roll | :grace => (fingers(pose) - spoons(pose)).length() < 3.5
  }
}

test "whatever the tune, she's seen to strike each mark as it appears" (
  steps: [Step; 16],
  seed: Seed,
) {
  set_time_limit(120s)
  rhythm = Rhythm { steps: steps[..each(12, 15, 16)] }
  var kitchen = Kitchen.empty(Recipe { rhythm, flame: highest_flame, seed })
  for _ in 0..ticks_per_phrase {
    kitchen.tick()
    for mark in kitchen.pot.marks.filter(mark => mark.age == 0) {
      expect is_striking(Pose(kitchen), mark.beat.voice)
    }
  }
}

// Whether her figure has a bright flash in a voice's color, round the place where that voice lands.
fn is_flashing(pose: Pose, voice: Voice) -> Bool {
  landing = match voice {
    :clack => spoons(pose)
    :heel => heel(pose, pose.planted_foot)
    :roll | :grace => fingers(pose)
  }

  look = look_of(lifted_by(voice))
  rays = figure(pose).filter(shape => shape.color == look.light.mix(look.dark, 0.3))
  rays.size == 8 and rays.all(ray => ray.alpha > 0.9 and (ray.center - landing).length() < 6)
}

// A frame lasts for so many 1024ths of a second, up to the page's limit of a quarter.
type Frames = List<(Fidget, u8)> where it.size <= 60

test "the first frame that shows a mark shows her striking it, however late that frame is" (
  whim: Whim,
  frames: Frames,
) {
  set_time_limit(120s)
  var kitchen = Kitchen.empty(whim.recipe())
  _ = kitchen.pass_time(4.25)  // Her ornaments are about to begin.
  for (fidget, length) in frames {
    shown = kitchen.pot.marks.filter(mark => mark.age == 0).map(mark => mark.beat.voice)
    fidget.apply(edit kitchen)
    ticks = kitchen.pass_time(F64(length) / 1024.0)
    pose = Pose(kitchen)
    for mark in kitchen.pot.marks {
      voice = mark.beat.voice
      if mark.age > ticks or (mark.age == ticks and shown.has(voice)) { continue }
      expect is_striking(pose, voice) and is_flashing(pose, voice)
    }
  }
}

test "she's seen to answer a late tap, from rest, in every meter and at any frame rate" {
  (part, size, frames_per_second) =
    (rhythm.parts[each(0..3)], each(12, 15, 16), each(4, 30, 60, 144))
  silence = Rhythm { steps: List.filled(size, Step {}) }
  var kitchen = Kitchen.empty(Recipe { rhythm: silence, flame: highest_flame, seed: 0 })
  _ = kitchen.pass_time(0.06)
  expect not is_flashing(Pose(kitchen), part)
  expect kitchen.tap(part)
  _ = kitchen.pass_time(1.0 / F64(frames_per_second))
  expect is_striking(Pose(kitchen), part) and is_flashing(Pose(kitchen), part)
  held = Pose(kitchen)
  expect kitchen.pass_time(0.0) == 0 and Pose(kitchen) == held
  expect kitchen.is_on_left_foot == (part == :heel)

  for _ in 0..frames_per_second / 4 { _ = kitchen.pass_time(1.0 / F64(frames_per_second)) }
  expect all_sparks(Pose(kitchen)).is_empty()
}

test "she draws back between strokes, and uses each foot in turn" {
  rhythm = Rhythm.written("x...x...x...x...", "x...x...x...x...", "x...x...x...x...")
  var kitchen = Kitchen.empty(Recipe { rhythm, flame: highest_flame, seed: 0 })
  for side in [F32(-1), 1, -1, 1] {
    for _ in 0..40 { kitchen.tick() }
    pose = Pose(kitchen)
    expect spoons(pose).y < knee(pose, 1).y - 6 and not is_striking(pose, :roll)
    expect heel(pose, side).y < board_top - 3 and heel(pose, -side).y == board_top
    expect all_sparks(pose).is_empty()
    for _ in 0..20 { kitchen.tick() }
  }
}

test "she doesn't so much as wind up for a part that sits out" {
  set_time_limit(120s)
  part = rhythm.parts[each(0..3)]
  reel = Rhythm.written("x.x.x.x.x.x.x.x.", "x...x...x...x...", "..x...x...x...x.")
  var kitchen = Kitchen.empty(Recipe { rhythm: reel, flame: highest_flame, seed: 6 })
  var unticked = copy kitchen
  kitchen.switch_part(part)
  unticked.recipe.rhythm.clear(part)
  for _ in 0..ticks_per_phrase {
    kitchen.tick()
    unticked.tick()
    expect Pose(kitchen) == Pose(unticked)
  }
}
