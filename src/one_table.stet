// Plans a shoot of one table: what to buy and make so that every shot is on it at once.
part proofs/one_table

import ./demand {
  demand, is_just_enough, makes_enough, makes_just_enough, makes_whole_items, taken,
}
import ./exact { both_fit, equal_sums, exact, Exact, in_order, product_is_exact, rest_covers }
import ./food { Food }
import ./fraction { at_most, Fraction, is_product }
import ./measure { Unit }
import ./recipe { Recipe }
import ./scaling { feeds_steps, is_for_step, is_made_by, provides }
import ./shot_list { on_table, Shot }
import ./step_size { keeps_sizes, StepSizes }
import ./stock { Portion, Stock }

// `batches` has how many times over each step is done, and `foods` has the recipe's foods with
// their stocks for the shoot.
pub data Plan { batches: List<Fraction>, foods: List<Food> }

// Whether a shot and its spares each have a portion in a stock.
pub spec fn has_shot(stock: Stock, shot: Shot?) -> Bool {
  if shot is some(shown) {
    provides(stock, :photo, shown.amount, fraction.one)
      and provides(stock, :spares, shown.amount, fraction.whole(shown.spares))
  }
}

// Whether a portion is a shot or its spares, at the size that was asked for, or else is discarded.
pub spec fn is_for_table_or_bin(portion: Portion, shot: Shot?) -> Bool {
  match portion.to {
    :photo => shot is some(shown) and portion.amount == shown.amount
    :spares =>
      shot is some(shown) and is_product(portion.amount, shown.amount, fraction.whole(shown.spares))
    :discarded => true
    :step(_) | :served => false
  }
}

pub spec fn is_planned(food: Food, in_recipe: Food, shot: Shot?, batches: [Fraction]) -> Bool {
  stock = food.stock
  food == Food { ..in_recipe, stock }
    and is_made_by(stock, in_recipe, batches)
    and feeds_steps(stock, in_recipe.stock.portions, batches)
    and has_shot(stock, shot)
    and stock.left.top == 0
    and every portion in stock.portions {
      is_for_step(portion, in_recipe.stock.portions, batches) or is_for_table_or_bin(portion, shot)
    }
}

// Whether a plan buys and makes the least that covers each food's combined need, in whole items and
// in the steps' sizes.
pub spec fn rounds_once(plan: Plan, recipe: Recipe, wanted: [Fraction], sizes: StepSizes) -> Bool {
  plan.foods.size == recipe.foods.size
    and wanted.size == recipe.foods.size
    and plan.batches.size == recipe.steps.size
    and (every step, count in plan.batches {
      makes_just_enough(
        recipe.foods,
        step,
        count,
        plan.batches,
        wanted,
        fraction.zero,
        sizes.get(step),
      )
    })
    and every at, food in recipe.foods {
      if food.source is none {
        is_just_enough(
          plan.foods[at].stock.total,
          food.unit,
          demand(food, plan.batches, wanted[at]),
        )
      }
    }
}

pub spec fn is_made_alone(foods: [Food], at: Int) -> Bool {
  0 <= at < foods.size
    and every other, food in foods { other == at or food.source != foods[at].source }
}

// Whether a food's step can make any number of it, since it makes nothing else and has no size.
pub spec fn is_made_to_order(foods: [Food], at: Int, sizes: StepSizes) -> Bool {
  is_made_alone(foods, at) and if foods[at].source is some(step) { not sizes.has(step) }
}

// Nobody is sent for half an egg, or bins a whole one, or bins any other ingredient. A whole item
// that a step makes is binned only if the step has a size, or makes something else too, as with
// whites and yolks.
pub spec fn is_thrifty(food: Food, is_to_order: Bool) -> Bool {
  binned = food.stock.given(:discarded)
  if food.unit is :item {
    food.stock.total.bottom == 1
      and if food.source is none or is_to_order { binned.top < binned.bottom }
  } else {
    food.source is not none or binned.top == 0
  }
}

// Shots are found by their foods' positions in the recipe.
pub fn plan(recipe: Recipe, shots: Map<Size, Shot>, sizes: StepSizes) -> Plan {
  // The steps and the shots all get their amounts of each food, and all the rest is discarded.
  // A Stock's own claim adds that these portions don't overlap, and make up exactly its total.
  claim if succeeds {
    result.foods.size == recipe.foods.size and every at, food in recipe.foods {
      is_planned(result.foods[at], food, shots.get(at), result.batches)
    }
  }

  // Rounding comes after the needs of all the steps, the shots and the spares are added together.
  claim if succeeds {
    rounds_once(result, recipe, wanted_on_table(recipe.foods.size, shots), sizes)
  }

  claim if succeeds { keeps_sizes(result.batches, sizes) }
  claim if succeeds {
    every at, food in result.foods { is_thrifty(food, is_made_to_order(recipe.foods, at, sizes)) }
  }

  wanted = wanted_on_table(recipe.foods.size, shots)
  scaled = scaling.scale(recipe.foods, recipe.steps.size, wanted, least: fraction.zero, sizes)
  var foods = List<Food>()
  for at, food in scaled.foods {
    invariant foods.size == at and every done in 0..at {
      is_planned(foods[done], recipe.foods[done], shots.get(done), scaled.batches)
        and foods[done].stock.total == scaled.foods[done].stock.total
        and is_thrifty(foods[done], is_made_to_order(recipe.foods, done, sizes))
    }

    proof in_order(on_table(shots.get(at)), exact(wanted[at]), exact(food.stock.left))
    foods.push(divide_rest(food, shots.get(at)))
    proof {
      spec is_lone_item = food.unit is :item and is_made_to_order(recipe.foods, at, sizes)
      if is_lone_item and food.source is some(step) {
        lone_item_is_just_enough(recipe.foods, at, step, scaled.batches, wanted, food.stock.total)
      }

      if is_lone_item or food.source is none {
        spec for_steps = taken(recipe.foods[at].stock.portions, scaled.batches)
        spec shown = on_table(shots.get(at))
        spec binned = foods[at].stock.given(:discarded)
        little_is_binned(food.stock, food.unit, for_steps, exact(wanted[at]), shown, binned)
      }
    }
  }

  Plan { batches: scaled.batches, foods }
}

// Returns how much of each food the shots and their spares come to.
pub fn wanted_on_table(food_count: Size, shots: Map<Size, Shot>) -> List<Fraction> {
  claim if succeeds {
    result.size == food_count
      and every at, amount in result { exact(amount).equals(on_table(shots.get(at))) }
  }

  List.filled_by(food_count, at => shots.get(at)?.with_spares() else fraction.zero)
}

// Divides what the steps leave of a food between the table and the bin.
fn divide_rest(take food: Food, shot: Shot?) -> Food {
  proved require every portion in food.stock.portions { portion.to is :step(_) }
  proved require on_table(shot).at_most(exact(food.stock.left))
  claim if succeeds {
    exact((old food).stock.left).equals(exact(result.stock.given(:discarded)).plus(on_table(shot)))
  }

  claim if succeeds {
    result.stock.total == (old food).stock.total
      and (every portion in (old food).stock.portions { result.stock.portions.has(portion) })
      and has_shot(result.stock, shot)
      and result.stock.left.top == 0
  }

  claim if succeeds {
    result == Food { ..old food, stock: result.stock } and every portion in result.stock.portions {
      (old food).stock.portions.has(portion) or is_for_table_or_bin(portion, shot)
    }
  }

  if shot is some(shown) {
    spares = shown.for_spares()
    proof both_fit(food.stock.left, shown.amount, spares, on_table(shown))
    food.stock.give(:photo, shown.amount)
    food.stock.give(:spares, spares)
  }

  food.stock.give_rest(:discarded)
  food
}
