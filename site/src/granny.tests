import ./kitchen { Kitchen }
import ./recipe { Recipe, Seed, highest_flame, ticks_per_phrase }
import ./rhythm { Rhythm, Step }

fn is_striking(pose: Pose, voice: Voice) -> Bool {
  match voice {
    :clack => (spoons(pose) - knee(pose, 1)).length() < 0.01
    :heel => heel(pose, -1).y == board_top and heel(pose, 1).y == board_top
    :roll | :grace => (fingers(pose) - spoons(pose)).length() < 3.5
  }
}

test "whatever the tune, she's seen to strike each mark as it appears" (
  steps: [Step; 16],
  seed: Seed,
) {
  set_time_limit(120s)
  var kitchen = Kitchen.empty(Recipe { rhythm: Rhythm { steps }, flame: highest_flame, seed })
  for _ in 0..ticks_per_phrase {
    kitchen.tick()
    for mark in kitchen.pot.marks.filter(mark => mark.age == 0) {
      expect is_striking(Pose(kitchen), mark.beat.voice)
    }
  }
}

test "she draws back between strokes, and uses each foot in turn" {
  rhythm = Rhythm.written("x...x...x...x...", "x...x...x...x...", "x...x...x...x...")
  var kitchen = Kitchen.empty(Recipe { rhythm, flame: highest_flame, seed: 0 })
  for side in [F32(-1), 1, -1, 1] {
    for _ in 0..40 { kitchen.tick() }
    pose = Pose(kitchen)
    expect spoons(pose).y < knee(pose, 1).y - 6 and not is_striking(pose, :roll)
    expect heel(pose, side).y < board_top - 3 and heel(pose, -side).y == board_top
    expect all_sparks(pose).is_empty()
    for _ in 0..20 { kitchen.tick() }
  }
}
