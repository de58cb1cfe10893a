// Where each of the hundred thousand specks is, which the GPU works out afresh for each frame.
import gpu
import math { tau }
import shading { Vec2, abs, direction, exp, mix, modulo, random, sin, smoothstep, sqrt, vec2 }
import ./current { in_turns, journey_turns }
import ./pot { Mark }
import ./puffs { Flowed, Ingredient, Puff, puff_holding }
import ./recipe { Flame }

// `height` runs from 0.0, out of sight in the broth, to 1.0 on top of it. `luck` is a random number
// from 0.0 to 1.0 that makes one pea unlike the next. `edge` is 0.0 in the heart of a puff and
// 1.0 at its edge, and `freshness` fades from 1.0 after the beat.
pub data Speck {
  ingredient: Ingredient = :pea,
  at: Vec2 = Vec2.zero(),
  is_lifted: Bool = false,
  height: F32 = 0,
  luck: F32 = 0,
  edge: F32 = 0,
  freshness: F32 = 0,
}

// The soup at one instant, which is `spare` of a tick after its marks last moved.
pub data Soup { marks: [Mark], flame: Flame, flowed: Flowed = 0, spare: F32 = 0 }

// How far the broth has gone round.
pub fn Soup.turns(self) -> F32 { in_turns(@flowed) + in_turns(@flame) * @spare }

pub fn new() -> gpu.Buffer<Speck> { gpu.Buffer.filled_by(puffs.speck_count, _ => Speck {}) }

pub fn arrange(edit specks: gpu.Buffer<Speck>, soup: Soup) {
  lifted = gpu.Buffer.of(puffs.lifted(soup.marks, soup.flowed))
  boil = Boil {
    flowed: in_turns(soup.flowed),
    spare_ticks: soup.spare,
    spare_turns: in_turns(soup.flame) * soup.spare,
  }

  specks.each((number, edit speck) => {
    speck = match puff_holding(i32.wrap(number), lifted.items()) {
      some(puff) => boil.lifted_speck(number, puff)
      none => boil.sunken_speck(number)
    }
  })
}

// The part of a Soup that the GPU needs.
data Boil { flowed: F32, spare_ticks: F32, spare_turns: F32 }

fn ingredient_of(number: Size) -> Ingredient {
  if number < Ingredient.carrot.first { return :pea }
  if number < Ingredient.herb.first { return :carrot }
  if number < Ingredient.barley.first { :herb } else { :barley }
}

fn Boil.sunken_speck(self, number: Size) -> Speck {
  ingredient = ingredient_of(number)
  loop_turns = in_turns(puffs.loop_length)
  start = F32(number - ingredient.first) / F32(ingredient.count) * loop_turns
  turns = modulo(start + @flowed + @spare_turns, loop_turns) - in_turns(puffs.lead_in)
  at = current.place(turns, inward: random(number) - 0.5)

  // The specks crowd together as they near the middle, so there they run deeper.
  luck = random(number + puffs.speck_count)
  bobbing = 0.75 + 0.25 * sin(turns * 9 + luck * 400)
  Speck { ingredient, at, luck, height: bobbing * (0.04 + at.length_squared()) }
}

// A lifted speck's place depends on its rank in the puff and not on its own number, so a flower
// looks the same whichever specks happened to be passing.
fn Boil.lifted_speck(self, number: Size, puff: Puff) -> Speck {
  ingredient = ingredient_of(number)
  rank = Int(i32.wrap(number) -% puff.from +% puff.skipped)
  (luck, stray) = (random(rank * 3 + puff.seed), random(rank * 3 + puff.seed + 1))
  (turns, age) = (puff.carried + @spare_turns, puff.age + @spare_ticks)

  // It bursts from the spot as a round puff, which the current then fans out along the groove.
  freshness = exp(-age / 24)
  burst = 1 + 0.6 * freshness - 1.3 * exp(-age / 4)
  offset = in_disc(rank, puff.size) * (burst * (1 + scatter(ingredient) * stray.powi(3)))
  suppleness = smoothstep(0, 1.5, turns) * smoothstep(0.04, 0.1, puff.length)
  bend = curl(puff.seed) * suppleness * (mix(abs(offset.x), offset.x * offset.x, 0.5) - 0.4)
  inward = offset.y * thickness(ingredient) * (1 + freshness) + bend
  progress = (turns + inward) / journey_turns
  half_width = 0.005
    + 0.002 * freshness
    + puff.length * (0.02 + 0.5 * fullness(puff.seed) * fan(ingredient, progress))

  Speck {
    ingredient,
    at: current.place(turns, inward, offset.x * half_width),
    is_lifted: true,
    height: smoothstep(1, 0.7 + 0.28 * luck, turns / journey_turns),
    luck,
    edge: F32(rank) / F32(puff.size),
    freshness,
  }
}

// How far the ends of a puff bend. They usually bend inward, which makes a pointed petal.
fn curl(seed: Int) -> F32 {
  mix(0.8, 1.8, random(seed)) * (if i32.wrap(seed) % 5 == 0 { -1 } else { 1 })
}

fn fullness(seed: Int) -> F32 { mix(0.8, 1.1, random(seed +% 1000)) }

// Turning by the golden angle packs points evenly, as a sunflower does its seeds.
fn in_disc(rank: Int, size: i32) -> Vec2 {
  direction(modulo(F32(rank) * 0.381966, 1) * tau) * sqrt((F32(rank) + 0.5) / F32(size))
}

// How far a puff has fanned out, `progress` of the way to the middle. Herbs are light and spread at
// once, while carrot is heavy and opens last.
fn fan(ingredient: Ingredient, progress: F32) -> F32 {
  match ingredient {
    :pea => 0.85 * smoothstep(-0.1, 0.33, progress)
    :carrot => 0.1 * smoothstep(0, 0.25, progress) + 0.5 * smoothstep(0.33, 0.75, progress)
    :herb => 0.32 * smoothstep(-0.08, 0.12, progress) - 0.28 * smoothstep(0.1, 0.45, progress)
    :barley => 0.4 * progress
  }
}

// How far a puff reaches across the groove, in turns.
table thickness(ingredient: Ingredient) -> F32 {
  :pea    => 0.5
  :carrot => 0.36
  :herb   => 0.36
  :barley => 0.24
}

// How far beyond its puff a stray speck may land.
table scatter(ingredient: Ingredient) -> F32 {
  :herb => 0.6
  else  => 0.15
}
