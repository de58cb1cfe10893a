import ./recipe { Seed, ticks_per_phrase }
import ./rhythm { Rhythm, Step }

fn simmer(edit soup: Pot, recipe: Recipe, phrases: Size) {
  for _ in 0..phrases * ticks_per_phrase { soup.advance(recipe) }
}

// The spokes that the taught parts lie on. An ornament isn't played in every bar.
fn petal_count(soup: Pot) -> Int {
  taught = soup.marks.filter(mark => mark.beat.voice != :grace)
  Set.of(taught.map(mark => mark.carried % turn)).size
}

const lopsided = Rhythm.written("x.xx...x....x..", "x....x........x", ".........x.....")

test "there's a petal for each step that's played, and two at half the speed" {
  (flame, petals) = each((120, 8), (60, 16))
  var soup = Pot()
  simmer(edit soup, Recipe { rhythm: lopsided, flame, seed: 6 }, 7)
  expect petal_count(soup) == petals
}

test "a pot forgets another tune, another flame and a stray knock" {
  wanted = Recipe { rhythm: lopsided, flame: each(120, 97), seed: 6 }
  racket = Rhythm { steps: List.filled(16, Step { clack: true, roll: true }) }
  var fresh = Pot(), used = Pot()
  simmer(edit used, Recipe { rhythm: racket, flame: 43, seed: 1 }, 1)
  used.knock(:heel, wanted)

  simmer(edit fresh, wanted, 2)
  simmer(edit used, wanted, 2)
  expect fresh != used
  simmer(edit fresh, wanted, 2)
  simmer(edit used, wanted, 2)
  expect fresh == used
}
