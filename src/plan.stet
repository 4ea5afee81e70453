// Plans a shoot: what to buy and make so that every shot is on the table at once.
import ./food { Food }
import ./fraction { Fraction, is_product }
import ./recipe { Recipe }
import ./scaling { feeds_steps, is_for_step, is_made_by, provides }
import ./stock { Portion, Stock }

pub type Spares = Int where 0 <= it <= 1_000

// What's shown of one food. Each spare is the same amount again.
pub data Shot { amount: Fraction, spares: Spares }

// `batches` has how many times over each step is done, and `foods` has the recipe's foods with
// their stocks for the shoot.
pub data Plan { batches: List<Fraction>, foods: List<Food> }

pub fn Shot.for_spares(self) -> Fraction { @amount.times(fraction.whole(@spares)) }

pub fn Shot.with_spares(self) -> Fraction { @amount.plus(@for_spares()) }

// Whether a shot and its spares each have a portion in a stock.
pub spec fn has_shot(stock: Stock, shot: Shot?) -> Bool {
  if shot is some(shown) {
    provides(stock, :photo, shown.amount, fraction.one)
      and provides(stock, :spares, shown.amount, fraction.whole(shown.spares))
  }
}

// Whether a portion is a shot or its spares, at the size that was asked for, or else is discarded.
pub spec fn is_for_table_or_bin(portion: Portion, shot: Shot?) -> Bool {
  match portion.to {
    :photo => shot is some(shown) and portion.amount == shown.amount
    :spares =>
      shot is some(shown) and is_product(portion.amount, shown.amount, fraction.whole(shown.spares))
    :discarded => true
    :step(_) | :served => false
  }
}

pub spec fn is_planned(food: Food, in_recipe: Food, shot: Shot?, batches: [Fraction]) -> Bool {
  stock = food.stock
  food == Food { ..in_recipe, stock }
    and is_made_by(stock, in_recipe, batches)
    and feeds_steps(stock, in_recipe.stock.portions, batches)
    and has_shot(stock, shot)
    and stock.left.top == 0
    and every portion in stock.portions {
      is_for_step(portion, in_recipe.stock.portions, batches) or is_for_table_or_bin(portion, shot)
    }
}

// Shots are found by their foods' positions in the recipe.
pub fn make(recipe: Recipe, shots: Map<Size, Shot>) -> Plan {
  // The steps and the shots all get their amounts of each food, and all the rest is discarded.
  // A Stock's own claim adds that these portions don't overlap, and make up exactly its total.
  claim if succeeds {
    result.foods.size == recipe.foods.size and every at, food in recipe.foods {
      is_planned(result.foods[at], food, shots.get(at), result.batches)
    }
  }

  wanted = List.filled_by(recipe.foods.size, at => shots.get(at)?.with_spares() else fraction.zero)
  scaled = scaling.scale(recipe.foods, recipe.steps.size, wanted, least: fraction.zero)
  var foods = List<Food>()
  for at, food in scaled.foods {
    invariant foods.size == at and every done in 0..at {
      is_planned(foods[done], recipe.foods[done], shots.get(done), scaled.batches)
    }

    foods.push(set_aside(food, shots.get(at)))
  }

  Plan { batches: scaled.batches, foods }
}

// Divides what the steps leave of a food between the table and the bin.
fn set_aside(take food: Food, shot: Shot?) -> Food {
  proved require every portion in food.stock.portions { portion.to is :step(_) }
  claim if succeeds {
    result.stock.total == (old food).stock.total
      and (every portion in (old food).stock.portions { result.stock.portions.has(portion) })
      and has_shot(result.stock, shot)
      and result.stock.left.top == 0
  }

  claim if succeeds {
    result == Food { ..old food, stock: result.stock } and every portion in result.stock.portions {
      (old food).stock.portions.has(portion) or is_for_table_or_bin(portion, shot)
    }
  }

  if shot is some(shown) {
    food.stock.give(:photo, shown.amount)
    food.stock.give(:spares, shown.for_spares())
  }

  food.stock.give_rest(:discarded)
  food
}
