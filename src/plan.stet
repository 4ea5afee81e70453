// Plans a shoot: what to buy and make so that every shot is on the table at once.
import ./food { Food }
import ./fraction { Fraction }
import ./recipe { Recipe }
import ./scaling

pub type Spares = Int where 0 <= it <= 1_000

// What's shown of one food. Each spare is the same amount again.
pub data Shot { amount: Fraction, spares: Spares }

// `batches` has how many times over each step is done, and `foods` has the recipe's foods with
// their stocks for the shoot.
pub data Plan { batches: List<Fraction>, foods: List<Food> }

pub fn Shot.for_spares(self) -> Fraction { @amount.times(fraction.whole(@spares)) }

pub fn Shot.with_spares(self) -> Fraction { @amount.plus(@for_spares()) }

// Shots are found by their foods' positions in the recipe.
pub fn make(recipe: Recipe, shots: Map<Size, Shot>) -> Plan {
  wanted = List.filled_by(recipe.foods.size, at => shots.get(at)?.with_spares() else fraction.zero)
  scaled = scaling.scale(recipe.foods, recipe.steps.size, wanted, least: fraction.zero)
  var foods = List<Food>()
  for at, food in scaled.foods { foods.push(set_aside(food, shots.get(at))) }

  Plan { batches: scaled.batches, foods }
}

// Divides what the steps leave of a food between the table and the bin.
fn set_aside(take food: Food, shot: Shot?) -> Food {
  if shot is some(shown) {
    food.stock.give(:photo, shown.amount)
    food.stock.give(:spares, shown.for_spares())
  }

  food.stock.give_rest(:discarded)
  food
}
