// Works backward through a recipe, from the food that's wanted to the batches that provide it.
part proofs/scaling

import ./demand {
  demand, is_just_enough, makes_enough, makes_just_enough, makes_whole_items, meets_demand, taken,
}
import ./exact {
  adds_exactly, can_take, exact, Exact, in_order, product_is_exact, rest_covers,
  scaling_keeps_order, sums_regroup,
}
import ./food { Food }
import ./fraction { at_most, Fraction, is_product }
import ./step_size { fits_size, StepSize, StepSizes }
import ./stock { Destination, Portion, Stock }

// `batches` has how many times over each step is done. In `foods`, the steps have had their
// portions, and at least what was wanted is left.
pub data Scaled { batches: List<Fraction>, foods: List<Food> }

// Whether a stock has a portion for `to` that's `amount` times `count`. Nothing needs no portion.
pub spec fn provides(stock: Stock, to: Destination, amount: Fraction, count: Fraction) -> Bool {
  amount.top == 0 or count.top == 0 or any portion in stock.portions {
    portion.to == to and is_product(portion.amount, amount, count)
  }
}

// Whether each step gets the recipe's amount of a food, for every batch that it makes.
pub spec fn feeds_steps(stock: Stock, in_recipe: [Portion], batches: [Fraction]) -> Bool {
  every portion in in_recipe {
    if portion.to is :step(step) {
      step < batches.size and provides(stock, portion.to, portion.amount, batches[step])
    }
  }
}

// Whether a portion is for a step that uses this food in the recipe, and is the right size.
pub spec fn is_for_step(portion: Portion, in_recipe: [Portion], batches: [Fraction]) -> Bool {
  portion.to is :step(step) and step < batches.size and any original in in_recipe {
    original.to == portion.to and is_product(portion.amount, original.amount, batches[step])
  }
}

// Whether there's exactly as much of a food as its step's batches make.
pub spec fn is_made_by(stock: Stock, in_recipe: Food, batches: [Fraction]) -> Bool {
  if in_recipe.source is some(step) {
    step < batches.size and is_product(stock.total, in_recipe.stock.total, batches[step])
  }
}

// Whether a food is the recipe's, with its step's yield and the steps' portions scaled, and no
// other portions.
pub spec fn is_scaled(food: Food, in_recipe: Food, batches: [Fraction]) -> Bool {
  food == Food { ..in_recipe, stock: food.stock }
    and is_made_by(food.stock, in_recipe, batches)
    and feeds_steps(food.stock, in_recipe.stock.portions, batches)
    and every portion in food.stock.portions {
      is_for_step(portion, in_recipe.stock.portions, batches)
    }
}

// Whether all that the steps don't take is left. An ingredient has to be `least` times what's
// listed, or else just enough.
pub spec fn is_stocked(
  stock: Stock,
  in_recipe: Food,
  batches: [Fraction],
  wanted: Fraction,
  least: Fraction,
) -> Bool {
  need = demand(in_recipe, batches, wanted)
  listed = exact(in_recipe.stock.total).times(exact(least))
  exact(stock.total).equals(exact(stock.left).plus(taken(in_recipe.stock.portions, batches)))
    and if in_recipe.source is none {
      if least.top > 0 and need.at_most(listed) {
        exact(stock.total).equals(listed)
      } else {
        is_just_enough(stock.total, in_recipe.unit, need)
      }
    } else {
      in_recipe.unit is not :item or stock.total.bottom == 1
    }
}

// `wanted` has an amount for each food, beyond what the steps take. No step or ingredient is scaled
// to less than `least` batches.
pub fn scale(
  foods: [Food],
  step_count: Size,
  wanted: [Fraction],
  least: Fraction,
  sizes: StepSizes,
) -> Scaled {
  require wanted.size == foods.size
  proved require least.bottom == 1
  proved require every food in foods { food.flows_forward(step_count) and food.can_be_scaled() }
  claim if succeeds {
    result.foods.size == foods.size and every at, food in foods {
      is_scaled(result.foods[at], food, result.batches)
        and at_most(wanted[at], result.foods[at].stock.left)
        and is_stocked(result.foods[at].stock, food, result.batches, wanted[at], least)
    }
  }

  claim if succeeds {
    result.batches.size == step_count and every step, count in result.batches {
      makes_just_enough(foods, step, count, result.batches, wanted, least, sizes.get(step))
    }
  }

  batches = work_backward(foods, wanted, least: List.filled(step_count, least), sizes)
  var scaled = List<Food>()
  for at, food in foods {
    invariant scaled.size == at and every done in 0..at {
      is_scaled(scaled[done], foods[done], batches)
        and at_most(wanted[done], scaled[done].stock.left)
        and is_stocked(scaled[done].stock, foods[done], batches, wanted[done], least)
    }

    scaled.push(scale_food(food, batches, wanted[at], least))
  }

  Scaled { batches, foods: scaled }
}

fn scale_food(food: Food, batches: [Fraction], wanted: Fraction, least: Fraction) -> Food {
  spec need = demand(food, batches, wanted)
  proved require if food.source is some(step) {
    step < batches.size
      and makes_enough(food, batches[step], need)
      and if food.unit is :item {
        food.stock.total.bottom == 1 and comes_out_whole(food.stock.total.top, batches[step])
      }
  }

  claim if succeeds {
    is_scaled(result, food, batches)
      and at_most(wanted, result.stock.left)
      and is_stocked(result.stock, food, batches, wanted, least)
  }

  total = if food.source is some(step) {
    made = food.stock.total.times(batches[step])
    proof product_is_exact(made, food.stock.total, batches[step])
    proof if food.unit is :item { product_is_whole(made, food.stock.total, batches[step]) }
    made
  } else {
    combined = combined_need(food, batches, wanted)
    listed = food.stock.total.times(least)
    bought = to_buy(combined, food.unit is :item, listed)
    proof {
      spec on_list = exact(food.stock.total).times(exact(least))
      product_is_exact(listed, food.stock.total, least)
      in_order(need, exact(listed), on_list)
      in_order(need, on_list, exact(listed))
      in_order(exact(combined), need, exact(listed))
      if least.top == 0 and at_most(combined, listed) {
        prove listed.top == 0 and combined.top == 0
        prove need.top == 0 and bought.top == 0 and bought.bottom == 1
      }

      if food.unit is :item and not at_most(combined, listed) {
        same_ceiling(bought.top, combined.top, combined.bottom, need.top, need.bottom)
      }
    }

    bought
  }

  spec for_steps = taken(food.stock.portions, batches)
  prove need.at_most(exact(total))
  prove for_steps.at_most(need)
  stock = share_out(total, food.stock, batches)
  proof rest_covers(exact(total), exact(stock.left), for_steps, exact(wanted))
  Food { ..food, stock }
}

// Returns how many times over each step is done, which is no fewer than `least` has for it. Only
// later steps use a food, so all the needs for it are known by the time its own step is reached.
pub fn work_backward(
  foods: [Food],
  wanted: [Fraction],
  least: [Fraction],
  sizes: StepSizes,
) -> List<Fraction> {
  proved require wanted.size == foods.size
  proved require every step, count in least {
    makes_whole_items(foods, step, count) and fits_size(count, sizes.get(step))
  }

  proved require every food in foods { food.flows_forward(least.size) and food.can_be_scaled() }
  claim if succeeds {
    result.size == least.size and every step in 0..least.size {
      makes_just_enough(foods, step, result[step], result, wanted, least[step], sizes.get(step))
    }
  }

  step_count = least.size
  var batches = copy least
  for step in reverse 0..step_count {
    // The steps that are decided stay right, whatever is decided for the earlier ones.
    invariant batches.size == step_count and every done in step..step_count {
      makes_just_enough(foods, done, batches[done], batches, wanted, least[done], sizes.get(done))
    }

    spec before = batches
    batches[step] = batches_for(foods, step, batches, wanted, least[step], sizes.get(step))
    proof demand_is_settled(foods, step, before, batches, wanted)
  }

  batches
}

// A step makes all its outputs together, so the one that's most in demand decides.
fn batches_for(
  foods: [Food],
  step: Size,
  batches: [Fraction],
  wanted: [Fraction],
  least: Fraction,
  size: StepSize?,
) -> Fraction {
  proved require wanted.size == foods.size,
    makes_whole_items(foods, step, least),
    fits_size(least, size)
  proved require every food in foods { food.can_be_scaled() }
  claim if succeeds {
    makes_just_enough(foods, step, result, batches, wanted, least, size)
  }

  // A size divides a batch into pieces, just as a count of items does. Both have to come out whole.
  var needed = fraction.zero, pieces: Int = size?.bottom else 0
  for at, food in foods {
    invariant every count: Fraction {
      at_most(needed, count) == meets_demand(foods[..at], step, count, batches, wanted)
    }

    invariant pieces >= 0 and every count: Fraction {
      comes_out_whole(pieces, count)
        == (makes_whole_items(foods[..at], step, count) and fits_size(count, size))
    }

    if food.source != step { continue }
    for_this = batches_to_make(food, batches, wanted[at])
    if for_this.exceeds(needed) { needed = for_this }
    proof gcd_comes_out_whole(pieces, food.stock.total.top)
    if food.unit is :item { pieces = pieces.gcd(food.stock.total.top) }
  }

  if not needed.exceeds(least) { return least }
  if pieces == 0 { needed } else { in_whole_pieces(needed, pieces) }
}

fn batches_to_make(food: Food, batches: [Fraction], wanted: Fraction) -> Fraction {
  claim if succeeds {
    every count: Fraction {
      at_most(result, count) == makes_enough(food, count, demand(food, batches, wanted))
    }
  }

  need = combined_need(food, batches, wanted)
  needed = need.divided_by(food.stock.total)
  proof is_threshold(food, needed, need, demand(food, batches, wanted))
  needed
}

// Adds what's wanted of a food to what every step takes of it. Nothing is rounded yet.
pub fn combined_need(food: Food, batches: [Fraction], wanted: Fraction) -> Fraction {
  claim if succeeds { exact(result).equals(demand(food, batches, wanted)) }

  portions = food.stock.portions
  var need = wanted
  for at, portion in portions {
    invariant exact(need).equals(exact(wanted).plus(taken(portions[..at], batches)))

    :step(step) = portion.to else continue
    amount = portion.amount.times(batches[step])
    spec before = need
    need = need.plus(amount)
    proof {
      spec earlier = taken(portions[..at], batches)
      spec next = exact(portion.amount).times(exact(batches[step]))
      adds_exactly(need, before, amount, exact(wanted).plus(earlier), next)
      sums_regroup(exact(wanted), earlier, next)
    }
  }

  need
}

// Rounds up a number of batches, where a batch divides into this many pieces and no further. A step
// that makes 12 tartlets can be done in twelfths, but one that makes a tart can't be divided.
fn in_whole_pieces(needed: Fraction, pieces: Int) -> Fraction {
  require pieces >= 1

  // It's enough, it's a whole number of pieces, and one piece fewer would be too little.
  claim if succeeds {
    at_most(needed, result)
      and (result.top * pieces) % result.bottom == 0
      and (result.top * pieces - result.bottom) * needed.bottom
        < needed.top * pieces * result.bottom
  }

  claim if succeeds {
    every other: Fraction {
      if at_most(needed, other) and comes_out_whole(pieces, other) { at_most(result, other) }
    }
  }

  exact_count = needed.times(fraction.whole(pieces))
  count = exact_count.rounded_up().top
  batches = fraction.ratio(count, pieces)
  proof same_ceiling(count, exact_count.top, exact_count.bottom, needed.top * pieces, needed.bottom)
  prove (count - 1) * needed.bottom * batches.bottom < needed.top * pieces * batches.bottom
  batches
}

// Returns how much of an ingredient to buy, which is at least `listed`.
fn to_buy(need: Fraction, is_whole_item: Bool, listed: Fraction) -> Fraction {
  claim at_most(need, result) and at_most(listed, result)

  // Beyond what's listed, it's exactly the need, or whole items with less than one to spare.
  claim result == listed
    or if is_whole_item {
      result.bottom == 1 and (result.top - 1) * need.bottom < need.top
    } else {
      result == need
    }

  if not need.exceeds(listed) { listed } else if is_whole_item { need.rounded_up() } else { need }
}

// Gives each step its portion of a new total, for the number of batches that the step makes.
pub fn share_out(total: Fraction, in_recipe: Stock, batches: [Fraction]) -> Stock {
  proved require taken(in_recipe.portions, batches).at_most(exact(total))
  claim if succeeds {
    exact(total).equals(exact(result.left).plus(taken(in_recipe.portions, batches)))
  }

  claim if succeeds {
    result.total == total
      and feeds_steps(result, in_recipe.portions, batches)
      and every portion in result.portions { is_for_step(portion, in_recipe.portions, batches) }
  }

  var stock = Stock(total)
  portions = in_recipe.portions
  for at, portion in portions {
    invariant stock.total == total and feeds_steps(stock, portions[..at], batches)
    invariant every given in stock.portions { is_for_step(given, portions[..at], batches) }

    :step(step) = portion.to else continue
    amount = portion.amount.times(batches[step])
    proof {
      taken_grows(portions, batches, at + 1)
      in_order(taken(portions[..at + 1], batches), taken(portions, batches), exact(total))
      product_is_exact(amount, portion.amount, batches[step])
      can_take(
        exact(total),
        stock.left,
        taken(portions[..at], batches),
        amount,
        exact(portion.amount).times(exact(batches[step])),
      )
    }

    stock.give(portion.to, amount)
  }

  stock
}
