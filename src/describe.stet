// Puts a recipe into words.
import ./recipe { Food, Recipe }
import ./stock { Destination, Portion }

fn destination(to: Destination) -> Text {
  match to {
    :step(step) => "to step {step + 1}"
    :served => "served"
    :photo => "to photograph"
    :spares => "spare"
    :discarded => "discarded"
  }
}

// Says where each part of a food goes, as in "100 g to step 1, 50 g unused".
pub fn portions(food: Food) -> Text {
  var parts =
    food.stock.portions.map(portion => "{food.unit.show(portion.amount)} {destination(portion.to)}")
  if not food.stock.left.is_zero() { parts.push("{food.unit.show(food.stock.left)} unused") }
  parts.join(", ")
}

pub fn balance(food: Food) -> Text { "{food.show(food.stock.total)}: {portions(food)}" }

pub fn trace(recipe: Recipe) -> List<Text> { recipe.foods.map(food => balance(food)) }
