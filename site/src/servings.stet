// The row of bowls. A serving keeps the marks that were in the pot, and the recipe of that moment.
import json { Json }
import ./pot { Mark }
import ./recipe { Recipe }

pub const bowl_count = 6
pub type BowlNumber = Int where 0 <= it < bowl_count

pub data Serving { recipe: Recipe, marks: List<Mark> }
pub Serving is Json

pub type Row { pub readonly bowls: List<Serving?> } where bowls.size == bowl_count
pub Row is Json

pub fn Row.new() -> Row { Row { bowls: List.filled(bowl_count, none) } }

pub fn Row.first_empty(self) -> BowlNumber? {
  claim (result is none) == @bowls.all(bowl => bowl is not none)

  try @bowls.find_where(bowl => bowl is none)
}

// Fills the first empty bowl, if there is one.
pub fn Row.serve(edit self, serving: Serving) {
  claim every k in 0..bowl_count {
    @bowls[k] == (if old @first_empty() == k { some(serving) } else { (old @bowls)[k] })
  }

  // A favourite is never poured over.
  claim every k in 0..bowl_count { (old @bowls)[k] is none or @bowls[k] == (old @bowls)[k] }

  if @first_empty() is some(empty) { @bowls[empty] = serving }
}

pub fn Row.eat(edit self, number: BowlNumber) {
  claim @bowls[number] is none
  claim every other in 0..bowl_count { other == number or @bowls[other] == (old @bowls)[other] }

  @bowls[number] = none
}
