part of scaling

// A step's batches don't matter to a food that it doesn't take.
proof fn taken_ignores(portions: [Portion], before: [Fraction], after: [Fraction]) {
  require before.size == after.size
  require every portion in portions {
    if portion.to is :step(step) and step < before.size { before[step] == after[step] }
  }

  claim taken(portions, before) == taken(portions, after)
}

proof fn taken_grows(portions: [Portion], batches: [Fraction], count: Int) {
  require 0 <= count <= portions.size
  claim taken(portions[..count], batches).at_most(taken(portions, batches))

  if count < portions.size {
    spec earlier = portions[..portions.size - 1]
    taken_grows(earlier, batches, count)
    prove earlier[..count] == portions[..count]
    prove taken(earlier, batches).at_most(taken(portions, batches))
    in_order(taken(portions[..count], batches), taken(earlier, batches), taken(portions, batches))
  }
}

// Adding a step's portion keeps a running total equal to the demand so far.
proof fn adds_portion(
  sum: Fraction,
  before: Fraction,
  portion: Fraction,
  wanted: Exact,
  earlier: Exact,
  next: Exact,
) {
  require exact(before).equals(wanted.plus(earlier)),
    exact(portion).equals(next),
    is_sum(sum, before, portion)
  claim exact(sum).equals(wanted.plus(earlier.plus(next)))

  sum_is_exact(sum, before, portion)
  equal_sums(exact(before), exact(portion), wanted.plus(earlier), next)
  sums_regroup(wanted, earlier, next)
  in_order(exact(sum), exact(before).plus(exact(portion)), wanted.plus(earlier).plus(next))
}

// If a/b and c/d are equal, they round up to the same number.
proof fn same_ceiling(ceiling: Int, a: Int, b: Int, c: Int, d: Int) {
  require b >= 1, d >= 1, a * d == c * b, (ceiling - 1) * b < a <= ceiling * b
  claim (ceiling - 1) * d < c <= ceiling * d
}

proof fn takes_next(portions: [Portion], batches: [Fraction], at: Int) {
  require 0 <= at < portions.size
  claim taken(portions[..at + 1], batches)
    == if portions[at].to is :step(step) and step < batches.size {
      taken(portions[..at], batches).plus(exact(portions[at].amount).times(exact(batches[step])))
    } else {
      taken(portions[..at], batches)
    }
}

// The need for a food over its step's yield is just the batches that make enough.
proof fn is_threshold(food: Food, needed: Fraction, need: Fraction, demanded: Exact) {
  require food.stock.total.top > 0,
    is_product(need, needed, food.stock.total),
    exact(need).equals(demanded)
  claim every count: Fraction {
    at_most(needed, count) == makes_enough(food, count, demanded)
  } by {
    spec total = exact(food.stock.total)
    product_is_exact(need, food.stock.total, needed)
    in_order(demanded, exact(need), total.times(exact(needed)))
    scaling_keeps_order(exact(needed), exact(count), total)
    prove at_most(needed, count) == exact(needed).at_most(exact(count))
    in_order(demanded, total.times(exact(needed)), total.times(exact(count)))
    in_order(total.times(exact(needed)), demanded, total.times(exact(count)))
  }
}

// Deciding a step's batches leaves the demand for its outputs, and for later ones, as it was.
proof fn demand_is_settled(foods: [Food], step: Int, before: [Fraction], after: [Fraction]) {
  require 0 <= step < before.size, before.size == after.size
  require every later in step + 1..before.size { before[later] == after[later] }
  require every food in foods { food.flows_forward(before.size) }
  claim every food in foods {
    if not food.is_ready_for(step) {
      taken(food.stock.portions, before) == taken(food.stock.portions, after)
    }
  } by {
    taken_ignores(food.stock.portions, before, after)
  }
}
