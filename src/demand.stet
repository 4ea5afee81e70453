// What the claims mean by the need for a food, and by enough of it. None of this is built.
import ./exact { exact, Exact }
import ./food { Food }
import ./fraction { at_most, Fraction }
import ./measure { Unit }
import ./step_size { fits_size, StepSize }
import ./stock { Portion }

// All that the steps take of a food, if each is done this many times over.
pub spec fn taken(portions: [Portion], batches: [Fraction]) -> Exact {
  last = portions.last() else return Exact { top: 0, bottom: 1 }
  earlier = taken(portions[..portions.size - 1], batches)
  if last.to is :step(step) and step < batches.size {
    earlier.plus(exact(last.amount).times(exact(batches[step])))
  } else {
    earlier
  }
}

// All the needs for a food, combined: what the steps take, and what's wanted besides.
pub spec fn demand(food: Food, batches: [Fraction], wanted: Fraction) -> Exact {
  exact(wanted).plus(taken(food.stock.portions, batches))
}

// Whether doing a food's step `count` times over makes enough of it.
pub spec fn makes_enough(food: Food, count: Fraction, need: Exact) -> Bool {
  need.at_most(exact(food.stock.total).times(exact(count)))
}

// Whether doing a step `count` times over makes enough of all its outputs.
pub spec fn meets_demand(
  foods: [Food],
  step: Int,
  count: Fraction,
  batches: [Fraction],
  wanted: [Fraction],
) -> Bool {
  every at, food in foods {
    if food.source is some(source) and source == step {
      at < wanted.size and makes_enough(food, count, demand(food, batches, wanted[at]))
    }
  }
}

// Whether doing a step `count` times over makes no part of a whole item.
pub spec fn makes_whole_items(foods: [Food], step: Int, count: Fraction) -> Bool {
  every food in foods {
    if food.source is some(source) and source == step and food.unit is :item {
      (food.stock.total.top * count.top) % (food.stock.total.bottom * count.bottom) == 0
    }
  }
}

// Whether a step is done the fewest times, from `least` up, that make enough, keep items whole and
// fit its size.
pub spec fn makes_just_enough(
  foods: [Food],
  step: Int,
  count: Fraction,
  batches: [Fraction],
  wanted: [Fraction],
  least: Fraction,
  size: StepSize?,
) -> Bool {
  at_most(least, count)
    and meets_demand(foods, step, count, batches, wanted)
    and makes_whole_items(foods, step, count)
    and fits_size(count, size)
    and every other: Fraction {
      if at_most(least, other)
          and meets_demand(foods, step, other, batches, wanted)
          and makes_whole_items(foods, step, other)
          and fits_size(other, size) {
        at_most(count, other)
      }
    }
}

// Whether an amount is the need itself, or for a whole item, the need rounded up.
pub spec fn is_just_enough(amount: Fraction, unit: Unit, need: Exact) -> Bool {
  if unit is :item {
    amount.bottom == 1 and (amount.top - 1) * need.bottom < need.top <= amount.top * need.bottom
  } else {
    exact(amount).equals(need)
  }
}
