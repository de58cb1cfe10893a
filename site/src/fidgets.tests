// For tests in which a person doesn't leave her alone.
import ./kitchen { Kitchen }
import ./recipe { Flame, Recipe, Seed }
import ./rhythm { Part, Rhythm, Step, Tempo }

pub table Meter | size: Int {
  jig           | 12
  crooked       | 15
  reel          | 16
}

// A recipe in a form that's easy to generate.
pub data Whim { meter: Meter, steps: [Step; 16], flame: Flame, seed: Seed }

pub fn Whim.recipe(self) -> Recipe {
  Recipe { rhythm: Rhythm { steps: @steps[..@meter.size] }, flame: @flame, seed: @seed }
}

pub type Fidget = watch | tap(Part) | flame(Flame) | cook(Whim) | tempo(Tempo)

pub fn Fidget.apply(self, edit kitchen: Kitchen) {
  match self {
    :watch => {}
    :tap(part) => _ = kitchen.tap(part)
    :flame(flame) => kitchen.recipe.flame = flame
    :cook(whim) => kitchen.recipe = whim.recipe()
    :tempo(tempo) => kitchen.set_tempo(tempo)
  }
}
