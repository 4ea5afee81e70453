// Plans a shoot: what to buy and make so that every shot is on the table at once.
import ./food { Food }
import ./fraction { Fraction }
import ./recipe { Recipe }
import ./scaling { feeds_steps, is_made_by, provides }
import ./stock { Stock }

pub type Spares = Int where 0 <= it <= 1_000

// What's shown of one food. Each spare is the same amount again.
pub data Shot { amount: Fraction, spares: Spares }

// `batches` has how many times over each step is done, and `foods` has the recipe's foods with
// their stocks for the shoot.
pub data Plan { batches: List<Fraction>, foods: List<Food> }

pub fn Shot.for_spares(self) -> Fraction { @amount.times(fraction.whole(@spares)) }

pub fn Shot.with_spares(self) -> Fraction { @amount.plus(@for_spares()) }

// Whether a shot and its spares each have a portion in a stock.
pub spec fn has_shot(stock: Stock, shot: Shot?) -> Bool {
  if shot is some(shown) {
    provides(stock, :photo, shown.amount, fraction.one)
      and provides(stock, :spares, shown.amount, fraction.whole(shown.spares))
  }
}

pub spec fn is_planned(stock: Stock, in_recipe: Food, shot: Shot?, batches: [Fraction]) -> Bool {
  is_made_by(stock, in_recipe, batches)
    and feeds_steps(stock, in_recipe.stock.portions, batches)
    and has_shot(stock, shot)
    and stock.left.top == 0
}

// Shots are found by their foods' positions in the recipe.
pub fn make(recipe: Recipe, shots: Map<Size, Shot>) -> Plan {
  // The steps and the shots all get their amounts of each food, and none is left unaccounted for.
  // A Stock's own claim adds that these portions don't overlap, and make up exactly its total.
  claim if succeeds {
    result.foods.size == recipe.foods.size and every at, food in recipe.foods {
      is_planned(result.foods[at].stock, food, shots.get(at), result.batches)
    }
  }

  wanted = List.filled_by(recipe.foods.size, at => shots.get(at)?.with_spares() else fraction.zero)
  scaled = scaling.scale(recipe.foods, recipe.steps.size, wanted, least: fraction.zero)
  var foods = List<Food>()
  for at, food in scaled.foods {
    invariant foods.size == at and every done in 0..at {
      is_planned(foods[done].stock, recipe.foods[done], shots.get(done), scaled.batches)
    }

    foods.push(set_aside(food, shots.get(at)))
  }

  Plan { batches: scaled.batches, foods }
}

// Divides what the steps leave of a food between the table and the bin.
fn set_aside(take food: Food, shot: Shot?) -> Food {
  claim if succeeds {
    result.stock.total == (old food).stock.total
      and (every portion in (old food).stock.portions { result.stock.portions.has(portion) })
      and has_shot(result.stock, shot)
      and result.stock.left.top == 0
  }

  if shot is some(shown) {
    food.stock.give(:photo, shown.amount)
    food.stock.give(:spares, shown.for_spares())
  }

  food.stock.give_rest(:discarded)
  food
}
