// For tests in which a person doesn't leave her alone.
import ./kitchen { Kitchen }
import ./lesson { Bar }
import ./recipe { Flame, Recipe, Seed }
import ./rhythm { Part, Rhythm, Step, Tempo }

pub table Meter | size: Int {
  jig           | 12
  crooked       | 15
  reel          | 16
}

// A recipe in a form that's easy to generate.
pub data Whim { meter: Meter, steps: [Step; 16], flame: Flame, seed: Seed }

pub fn Whim.recipe(self) -> Recipe {
  Recipe { rhythm: Rhythm { steps: @steps[..@meter.size] }, flame: @flame, seed: @seed }
}

// `press` is in 1024ths of a second after the latest frame.
pub type Fidget =
  | watch
  | tap(Part)
  | flame(Flame)
  | cook(Whim)
  | tempo(Tempo)
  | switch_part(Part)
  | tap_in_lesson(Part)
  | come_in(whim: Whim, tempo: Tempo, press: u8)

pub fn Fidget.apply(self, edit kitchen: Kitchen) {
  match self {
    :watch => {}
    :tap(part) => _ = kitchen.tap(part)
    :flame(flame) => kitchen.recipe.flame = flame
    :cook(whim) => kitchen.recipe = whim.recipe()
    :tempo(tempo) => kitchen.set_tempo(tempo)
    :switch_part(part) => kitchen.switch_part(part)
    :tap_in_lesson(part) => _ = kitchen.strike(part)
    :come_in(whim, tempo, press) => {
      opening = whim.steps[0]
      _ = kitchen.come_in(Bar { rhythm: whim.recipe().rhythm, tempo, opening }, F64(press) / 1024.0)
    }
  }
}
