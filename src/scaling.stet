// Works backward through a recipe, from the food that's wanted to the batches that provide it.
import ./food { Food }
import ./fraction { at_most, Fraction, is_product }
import ./stock { Destination, Portion, Stock }

// `batches` has how many times over each step is done. In `foods`, the steps have had their
// portions, and at least what was wanted is left.
pub data Scaled { batches: List<Fraction>, foods: List<Food> }

// Whether a stock has a portion for `to` that's `amount` times `count`. Nothing needs no portion.
pub spec fn provides(stock: Stock, to: Destination, amount: Fraction, count: Fraction) -> Bool {
  amount.top == 0 or count.top == 0 or any portion in stock.portions {
    portion.to == to and is_product(portion.amount, amount, count)
  }
}

// Whether each step gets the recipe's amount of a food, for every batch that it makes.
pub spec fn feeds_steps(stock: Stock, in_recipe: [Portion], batches: [Fraction]) -> Bool {
  every portion in in_recipe {
    if portion.to is :step(step) {
      step < batches.size and provides(stock, portion.to, portion.amount, batches[step])
    }
  }
}

// Whether a portion is for a step that uses this food in the recipe, and is the right size.
pub spec fn is_for_step(portion: Portion, in_recipe: [Portion], batches: [Fraction]) -> Bool {
  portion.to is :step(step) and step < batches.size and any original in in_recipe {
    original.to == portion.to and is_product(portion.amount, original.amount, batches[step])
  }
}

// Whether there's exactly as much of a food as its step's batches make.
pub spec fn is_made_by(stock: Stock, in_recipe: Food, batches: [Fraction]) -> Bool {
  if in_recipe.source is some(step) {
    step < batches.size and is_product(stock.total, in_recipe.stock.total, batches[step])
  }
}

// Whether a food is the recipe's, with its step's yield and the steps' portions scaled, and no
// other portions.
pub spec fn is_scaled(food: Food, in_recipe: Food, batches: [Fraction]) -> Bool {
  food == Food { ..in_recipe, stock: food.stock }
    and is_made_by(food.stock, in_recipe, batches)
    and feeds_steps(food.stock, in_recipe.stock.portions, batches)
    and every portion in food.stock.portions {
      is_for_step(portion, in_recipe.stock.portions, batches)
    }
}

// `wanted` has an amount for each food, beyond what the steps take. No step or ingredient is scaled
// to less than `least` batches.
pub fn scale(foods: [Food], step_count: Size, wanted: [Fraction], least: Fraction) -> Scaled {
  require wanted.size == foods.size
  claim if succeeds {
    result.foods.size == foods.size
      and every at, food in foods { is_scaled(result.foods[at], food, result.batches) }
  }

  batches = work_backward(foods, step_count, wanted, least)
  var scaled = List<Food>()
  for at, food in foods {
    invariant scaled.size == at
      and every done in 0..at { is_scaled(scaled[done], foods[done], batches) }

    total = if food.source is some(step) {
      food.stock.total.times(batches[step])
    } else {
      to_buy(
        combined_need(food, batches, wanted[at]),
        food.unit is :item,
        food.stock.total.times(least),
      )
    }

    scaled.push(Food { ..food, stock: share_out(total, food.stock, batches) })
  }

  Scaled { batches, foods: scaled }
}

// Only later steps use a food, so all the needs for it are known by the time its own step is
// reached.
fn work_backward(
  foods: [Food],
  step_count: Size,
  wanted: [Fraction],
  least: Fraction,
) -> List<Fraction> {
  var batches = List.filled(step_count, least)
  for step in reverse 0..step_count {
    // A step makes all its outputs together, so the one that's most in demand decides.
    var needed = fraction.zero, pieces = 0
    for at, food in foods {
      if food.source != step { continue }
      for_this = combined_need(food, batches, wanted[at]).divided_by(food.stock.total)
      if for_this.exceeds(needed) { needed = for_this }
      if food.unit is :item { pieces = pieces.gcd(food.stock.total.top) }
    }

    if needed.exceeds(least) {
      batches[step] = if pieces == 0 { needed } else { in_whole_pieces(needed, pieces) }
    }
  }

  batches
}

// Adds what's wanted of a food to what every step takes of it. Nothing is rounded yet.
fn combined_need(food: Food, batches: [Fraction], wanted: Fraction) -> Fraction {
  var need = wanted
  for portion in food.stock.portions {
    if portion.to is :step(step) { need = need.plus(portion.amount.times(batches[step])) }
  }

  need
}

// Rounds up a number of batches, where a batch divides into this many pieces and no further. A step
// that makes 12 tartlets can be done in twelfths, but one that makes a tart can't be divided.
fn in_whole_pieces(needed: Fraction, pieces: Int) -> Fraction {
  require pieces >= 1

  // It's enough, it's a whole number of pieces, and one piece fewer would be too little.
  claim if succeeds {
    at_most(needed, result)
      and (result.top * pieces) % result.bottom == 0
      and (result.top * pieces - result.bottom) * needed.bottom
        < needed.top * pieces * result.bottom
  }

  exact_count = needed.times(fraction.whole(pieces))
  count = exact_count.rounded_up().top
  batches = fraction.ratio(count, pieces)
  proof same_ceiling(count, exact_count.top, exact_count.bottom, needed.top * pieces, needed.bottom)
  prove (count - 1) * needed.bottom * batches.bottom < needed.top * pieces * batches.bottom
  batches
}

// Returns how much of an ingredient to buy, which is at least `listed`.
fn to_buy(need: Fraction, is_whole_item: Bool, listed: Fraction) -> Fraction {
  claim at_most(need, result) and at_most(listed, result)

  // Beyond what's listed, it's exactly the need, or whole items with less than one to spare.
  claim result == listed
    or if is_whole_item {
      result.bottom == 1 and (result.top - 1) * need.bottom < need.top
    } else {
      result == need
    }

  if not need.exceeds(listed) { listed } else if is_whole_item { need.rounded_up() } else { need }
}

// Gives each step its portion of a new total, for the number of batches that the step makes.
fn share_out(total: Fraction, in_recipe: Stock, batches: [Fraction]) -> Stock {
  claim if succeeds {
    result.total == total
      and feeds_steps(result, in_recipe.portions, batches)
      and every portion in result.portions { is_for_step(portion, in_recipe.portions, batches) }
  }

  var stock = Stock(total)
  for portion in in_recipe.portions {
    if portion.to is :step(step) { stock.give(portion.to, portion.amount.times(batches[step])) }
  }

  stock
}

// If a/b and c/d are equal, they round up to the same number.
proof fn same_ceiling(ceiling: Int, a: Int, b: Int, c: Int, d: Int) {
  require b >= 1, d >= 1, a * d == c * b, (ceiling - 1) * b < a <= ceiling * b
  claim (ceiling - 1) * d < c <= ceiling * d
}
