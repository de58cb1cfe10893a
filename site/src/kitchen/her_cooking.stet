// She cooks by herself until a person takes over. habits.stet says what she cooks.
part of kitchen

pub fn Kitchen.left_to_her() -> Kitchen {
  var kitchen = Kitchen(habits.recipe_after(0))
  kitchen.let_her_cook()
  kitchen
}

pub fn Kitchen.let_her_cook(edit self) {
  @tempo = her_tempo
  @bring_all_back()
  @ticks_alone = 0
}

// She stops cooking by herself, and keeps to whatever recipe she has.
pub fn Kitchen.take_over(edit self) { @ticks_alone = none }
