// The questions that stop the dialogue, with the answers that each allows.
import ./describe
import ./food { Food }
import ./recipe { Need, Recipe }
import ./reply { Reply }
import ./shortage

// Asks about a food that has less left than the latest step wants.
pub fn about_shortage(recipe: Recipe, need: Need) -> Reply {
  food = recipe.foods[need.food]
  verb = if food.source is none { "buy" } else { "make" }
  var choices: List<Text> = ["MORE       {verb} enough for this step too"]
  if shortage.offers_split(recipe, need) {
    choices.push("SPLIT 1/2  give this step that share of it, and cut back the others")
  }

  if shortage.offers_rest(recipe, need) {
    choices.push("REST       use just the {food.show(food.stock.left)}")
  }

  choices.push("UNDO       take back this step")
  problem = if food.stock.portions.is_empty() { "Not enough" } else { "Used twice" }
  reply.question(
    "{problem}: this step wants {food.show(need.amount)}, but there's {describe.balance(food)}.",
    choices,
  )
}

// Asks about a food that has some left at the end of the recipe.
pub fn about_leftover(food: Food, step_count: Size) -> Reply {
  var choices: List<Text> = ["DISCARD    throw it away", "SERVE      serve it with the dish"]
  if food.first_step() < step_count {
    choices.push("ADD n      put it into step n, from {food.first_step() + 1} to {step_count}")
  }

  choices.push("UNDO       go back to enter more steps")
  reply.question("Unused: what happens to {food.show(food.stock.left)}?", choices)
}
