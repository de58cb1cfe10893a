// The row of bowls. A serving keeps the marks that were in the pot, and a recipe to cook again.
import json { Json }
import ./pot { Mark, Pot }
import ./recipe { Recipe }
import ./rhythm { Tempo, her_tempo }

pub const bowl_count = 6
pub type BowlNumber = Int where 0 <= it < bowl_count

pub data Serving { recipe: Recipe, marks: List<Mark>, tempo: Tempo = her_tempo }
pub Serving is Json

// A bowl takes the recipe that made most of what it shows, unless that's a silence or there's none.
// Its tempo is always the present one.
pub fn Serving.new(soup: Pot, present: Recipe, tempo: Tempo) -> Serving {
  claim result.marks == soup.marks and result.tempo == tempo
  claim every recipe: Recipe {
    if soup.trail.is_mostly(recipe) and not recipe.rhythm.is_silent() { result.recipe == recipe }
  }

  claim result.recipe == present
    or (soup.trail.is_mostly(result.recipe) and not result.recipe.rhythm.is_silent())

  recipe = match soup.trail.main_recipe() {
    some(played) if not played.rhythm.is_silent() => played
    else => present
  }

  Serving { recipe, marks: soup.marks, tempo }
}

pub type Row { pub readonly bowls: List<Serving?> } where bowls.size == bowl_count
pub Row is Json

pub fn Row.new() -> Row { Row { bowls: List.filled(bowl_count, none) } }

fn Row.first_empty(self) -> BowlNumber? {
  claim (result is none) == @bowls.all(bowl => bowl is not none)

  try @bowls.find_where(bowl => bowl is none)
}

// Fills the wanted bowl if it's empty, or else the first that is. Returns the one that it filled.
pub fn Row.serve(edit self, serving: Serving, wanted: BowlNumber) -> BowlNumber? {
  claim result == (if (old @bowls)[wanted] is none { some(wanted) } else { old @first_empty() })
  claim every k in 0..bowl_count {
    @bowls[k] == (if result == k { some(serving) } else { (old @bowls)[k] })
  }

  // A favourite is never poured over.
  claim every k in 0..bowl_count { (old @bowls)[k] is none or @bowls[k] == (old @bowls)[k] }

  empty = if @bowls[wanted] is none { wanted } else { try @first_empty() }
  @bowls[empty] = serving
  empty
}

pub fn Row.eat(edit self, number: BowlNumber) -> Serving? {
  claim result == (old @bowls)[number] and @bowls[number] is none
  claim every other in 0..bowl_count { other == number or @bowls[other] == (old @bowls)[other] }

  @bowls[number].take()
}
