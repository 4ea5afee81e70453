part of scaling

proof fn taken_grows(portions: [Portion], batches: [Fraction], count: Int) {
  require 0 <= count <= portions.size
  claim taken(portions[..count], batches).at_most(taken(portions, batches))

  if count < portions.size {
    spec earlier = portions[..portions.size - 1]
    taken_grows(earlier, batches, count)
  }
}

// If a/b and c/d are equal, they round up to the same number.
pub proof fn same_ceiling(ceiling: Int, a: Int, b: Int, c: Int, d: Int) {
  require b >= 1, d >= 1, a * d == c * b, (ceiling - 1) * b < a <= ceiling * b
  claim (ceiling - 1) * d < c <= ceiling * d
}

// The need for a food over its step's yield is just the batches that make enough.
proof fn is_threshold(food: Food, needed: Fraction, need: Fraction, demanded: Exact) {
  require food.stock.total.top > 0,
    is_product(need, needed, food.stock.total),
    exact(need).equals(demanded)
  claim every count: Fraction {
    at_most(needed, count) == makes_enough(food, count, demanded)
  } by {
    spec total = exact(food.stock.total)
    product_is_exact(need, food.stock.total, needed)
    scaling_keeps_order(exact(needed), exact(count), total)
  }
}

// Deciding a step's batches leaves the demand for its outputs, and for later ones, as it was.
proof fn demand_is_settled(
  foods: [Food],
  step: Int,
  before: [Fraction],
  after: [Fraction],
  wanted: [Fraction],
) {
  require 0 <= step < before.size, before.size == after.size
  require every later in step + 1..before.size { before[later] == after[later] }
  require every food in foods { food.flows_forward(before.size) }
  claim every done in step..before.size {
    every count: Fraction {
      meets_demand(foods, done, count, before, wanted)
        == meets_demand(foods, done, count, after, wanted)
    }
  }

  prove every food in foods {
    if not food.is_ready_for(step) {
      taken(food.stock.portions, before) == taken(food.stock.portions, after)
    }
  }
}

// If every step is done at least once, each gets at least what it has in the recipe.
pub proof fn no_step_gets_less(stock: Stock, in_recipe: [Portion], batches: [Fraction]) {
  require feeds_steps(stock, in_recipe, batches)
  require every count in batches { at_most(fraction.one, count) }
  require every portion in in_recipe { portion.amount.top > 0 }
  claim every portion in in_recipe {
    if portion.to is :step(_) { stock.covers(portion) }
  }
}

// Whether `count` batches of this many items are a whole number of them.
spec fn comes_out_whole(items: Int, count: Fraction) -> Bool {
  (items * count.top) % count.bottom == 0
}

// Two counts of items both come out whole just when their greatest common divisor does.
proof fn gcd_comes_out_whole(a: Int, b: Int) {
  require 0 <= a <= Int.max_value(), 0 <= b <= Int.max_value()
  decreases b
  claim every count: Fraction {
    comes_out_whole(a.gcd(b), count) == (comes_out_whole(a, count) and comes_out_whole(b, count))
  }

  if b == 0 {
    prove a.gcd(b) == a
  } else {
    gcd_comes_out_whole(b, a % b)
    remainder_divides(a, b, 1, a.gcd(b))  // What divides both numbers divides the remainder.

    // So each of the two gcds divides the other.
    prove b.gcd(a % b) % a.gcd(b) == 0 and a.gcd(b) % b.gcd(a % b) == 0
    prove a.gcd(b) == b.gcd(a % b)
    prove every count: Fraction {
      if comes_out_whole(b, count) { comes_out_whole(a, count) == comes_out_whole(a % b, count) }
    }
  }
}

proof fn remainder_divides(a: Int, b: Int, top: Int, bottom: Int) {
  require a >= 0, b >= 1, top >= 0, bottom >= 1, (b * top) % bottom == 0
  claim (a * top) % bottom == (a % b * top) % bottom
}

proof fn product_is_whole(product: Fraction, items: Fraction, count: Fraction) {
  require is_product(product, items, count), items.bottom == 1, comes_out_whole(items.top, count)
  claim product.bottom == 1

  spec made = items.top * count.top / count.bottom
  prove product.top * count.bottom == made * product.bottom * count.bottom
}
