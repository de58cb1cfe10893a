// The row of bowls that the browser keeps.
import json
import test_tabs { BrowserTab }
import ../../recipe { Recipe }
import ../../servings { Row, Serving }

// Saves a row whose first bowls have these recipes, and no marks.
pub fn lay_table(tab: BrowserTab, recipes: [Recipe]) {
  var row = Row()
  for number, recipe in recipes { _ = row.serve(Serving { recipe, marks: [] }, number) }
  tab.store(:local, "bowls", json.encode(row))
}

pub fn saved_row(tab: BrowserTab) -> Row {
  json.decode<Row>(tab.stored(:local, "bowls") else panic("nothing is saved"))
}

pub fn saved_seeds(tab: BrowserTab) -> List<Int?> {
  saved_row(tab).bowls.map(bowl => bowl.map(serving => Int(serving.recipe.seed)))
}

// What a bowl's tooltip says that it will cook.
pub fn recipe_in(tab: BrowserTab, bowl: Int) -> Text {
  tip = tab.attribute("Cook bowl {bowl} again", "data-tip") else panic("it has no tooltip")
  tip.strip_prefix("Cook this again: ") else panic("it names no recipe")
}
