// What the claims mean by the need for a food, and by enough of it. None of this is built.
import ./exact { exact, Exact }
import ./food { Food }
import ./fraction { Fraction }
import ./stock { Portion }

// All that the steps take of a food, if each is done this many times over.
pub spec fn taken(portions: [Portion], batches: [Fraction]) -> Exact {
  last = portions.last() else return Exact { top: 0, bottom: 1 }
  earlier = taken(portions[..portions.size - 1], batches)
  if last.to is :step(step) and step < batches.size {
    earlier.plus(exact(last.amount).times(exact(batches[step])))
  } else {
    earlier
  }
}

// All the needs for a food, combined: what the steps take, and what's wanted besides.
pub spec fn demand(food: Food, batches: [Fraction], wanted: Fraction) -> Exact {
  exact(wanted).plus(taken(food.stock.portions, batches))
}

// Whether doing a food's step `count` times over makes enough of it.
pub spec fn makes_enough(food: Food, count: Fraction, need: Exact) -> Bool {
  need.at_most(exact(food.stock.total).times(exact(count)))
}

// Whether doing a step `count` times over makes enough of all its outputs.
pub spec fn meets_demand(
  foods: [Food],
  step: Int,
  count: Fraction,
  batches: [Fraction],
  wanted: [Fraction],
) -> Bool {
  every at, food in foods {
    if food.source is some(source) and source == step {
      at < wanted.size and makes_enough(food, count, demand(food, batches, wanted[at]))
    }
  }
}
