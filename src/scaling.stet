// Works backward through a recipe, from the food that's wanted to the batches that provide it.
import ./food { Food }
import ./fraction { Fraction }
import ./stock { Stock }

// `batches` has how many times over each step is done. In `foods`, the steps have had their
// portions, and at least what was wanted is left.
pub data Scaled { batches: List<Fraction>, foods: List<Food> }

// `wanted` has an amount for each food, beyond what the steps take. No step or ingredient is scaled
// to less than `least` batches.
pub fn scale(foods: [Food], step_count: Size, wanted: [Fraction], least: Fraction) -> Scaled {
  require wanted.size == foods.size

  batches = work_backward(foods, step_count, wanted, least)
  var scaled = List<Food>()
  for at, food in foods {
    total = if food.source is some(step) {
      food.stock.total.times(batches[step])
    } else {
      to_buy(
        combined_need(food, batches, wanted[at]),
        food.unit is :item,
        food.stock.total.times(least),
      )
    }

    scaled.push(Food { ..food, stock: share_out(total, food.stock, batches) })
  }

  Scaled { batches, foods: scaled }
}

// Only later steps use a food, so all the needs for it are known by the time its own step is
// reached.
fn work_backward(
  foods: [Food],
  step_count: Size,
  wanted: [Fraction],
  least: Fraction,
) -> List<Fraction> {
  var batches = List.filled(step_count, least)
  for step in reverse 0..step_count {
    // A step makes all its outputs together, so the one that's most in demand decides.
    var needed = fraction.zero, pieces = 0
    for at, food in foods {
      if food.source != step { continue }
      for_this = combined_need(food, batches, wanted[at]).divided_by(food.stock.total)
      if for_this.exceeds(needed) { needed = for_this }
      if food.unit is :item { pieces = pieces.gcd(food.stock.total.top) }
    }

    if needed.exceeds(least) {
      batches[step] = if pieces == 0 { needed } else { in_whole_pieces(needed, pieces) }
    }
  }

  batches
}

// Adds what's wanted of a food to what every step takes of it. Nothing is rounded yet.
fn combined_need(food: Food, batches: [Fraction], wanted: Fraction) -> Fraction {
  var need = wanted
  for portion in food.stock.portions {
    if portion.to is :step(step) { need = need.plus(portion.amount.times(batches[step])) }
  }

  need
}

// Rounds up a number of batches, where a batch divides into this many pieces and no further. A step
// that makes 12 tartlets can be done in twelfths, but one that makes a tart can't be divided.
fn in_whole_pieces(needed: Fraction, pieces: Int) -> Fraction {
  require pieces >= 1

  fraction.ratio(needed.times(fraction.whole(pieces)).rounded_up().top, pieces)
}

// Returns how much of an ingredient to buy, which is at least `listed`.
fn to_buy(need: Fraction, is_whole_item: Bool, listed: Fraction) -> Fraction {
  if not need.exceeds(listed) { listed } else if is_whole_item { need.rounded_up() } else { need }
}

// Gives each step its portion of a new total, for the number of batches that the step makes.
fn share_out(total: Fraction, in_recipe: Stock, batches: [Fraction]) -> Stock {
  var stock = Stock(total)
  for portion in in_recipe.portions {
    if portion.to is :step(step) { stock.give(portion.to, portion.amount.times(batches[step])) }
  }

  stock
}
