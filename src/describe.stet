// Puts a recipe into words.
import ./food { Food }
import ./fraction { Fraction }
import ./recipe { Recipe }
import ./shot_list { Shot }
import ./stock { Destination, Portion }

fn destination(to: Destination) -> Text {
  match to {
    :step(step) => "to step {step + 1}"
    :served => "served"
    :photo => "to photograph"
    :spares => "spare"
    :discarded => "discarded"
  }
}

// Says where each part of a food goes, as in "100 g to step 1, 50 g unused".
pub fn portions(food: Food) -> Text {
  var parts =
    food.stock.portions.map(portion => "{food.unit.show(portion.amount)} {destination(portion.to)}")
  if not food.stock.left.is_zero() { parts.push("{food.unit.show(food.stock.left)} unused") }
  parts.join(", ")
}

pub fn balance(food: Food) -> Text { "{food.show(food.stock.total)}: {portions(food)}" }

pub fn shot(food: Food, shown: Shot) -> Text {
  line = "{food.show(shown.amount)}, {shown.spares.with_noun("spare", "spares")}"
  if shown.is_reused { "{line}, reuse" } else { line }
}

// Lists what goes into a step, if it's done this many times over.
pub fn inputs(foods: [Food], step: Size, batches: Fraction = fraction.one) -> Text {
  var parts = List<Text>()
  for food in foods {
    amount = food.stock.given(:step(step))
    if not amount.is_zero() { parts.push(food.show(amount.times(batches))) }
  }

  parts.join(", ")
}

// Lists what comes out of a step.
pub fn outputs(foods: [Food], step: Size, batches: Fraction = fraction.one) -> Text {
  var parts = List<Text>()
  for food in foods {
    if food.source == step { parts.push(food.show(food.stock.total.times(batches))) }
  }

  parts.join(", ")
}

pub fn step(recipe: Recipe, at: Size) -> Text {
  "Step {at + 1}. {recipe.steps[at].action}: {inputs(recipe.foods, at)} -> {outputs(recipe.foods, at)}"
}

// Lists the ingredients, and then each step with what it makes.
pub fn trace(recipe: Recipe) -> List<Text> {
  var lines = recipe.foods.filter(food => food.source is none).map(food => balance(food))
  for at in 0..recipe.steps.size {
    lines.push(step(recipe, at))
    for food in recipe.foods {
      if food.source == at { lines.push("  {balance(food)}") }
    }
  }

  lines
}

// Lists the foods whose stocks differ between two versions of a recipe.
pub fn changes(before: Recipe, after: Recipe) -> List<Text> {
  var lines = List<Text>()
  for at, food in after.foods {
    if food != before.foods[at] { lines.push("Now {balance(food)}") }
  }

  lines
}
