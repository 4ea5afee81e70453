part of one_table

// What's discarded is the total less the demand, so it's small if the total is just enough.
proof fn little_is_binned(
  stock: Stock,
  unit: Unit,
  for_steps: Exact,
  wanted: Exact,
  shown: Exact,
  binned: Fraction,
) {
  require exact(stock.total).equals(exact(stock.left).plus(for_steps))
  require exact(stock.left).equals(exact(binned).plus(shown)), wanted.equals(shown)
  require is_just_enough(stock.total, unit, wanted.plus(for_steps))
  claim if unit is :item { binned.top < binned.bottom } else { binned.top == 0 }

  spec need = wanted.plus(for_steps)
  spec total = exact(stock.total)
  equal_sums(exact(stock.left), for_steps, exact(binned).plus(wanted), for_steps)
  in_order(total, exact(stock.left).plus(for_steps), exact(binned).plus(need))
  if unit is :item {
    rest_covers(total, exact(binned), need, exact(fraction.one))
  } else {
    prove exact(binned).plus(need).at_most(need)
  }
}

// A step that makes only one kind of item could make one fewer, so one fewer has to be too few.
proof fn lone_item_is_just_enough(
  foods: [Food],
  at: Int,
  step: Int,
  batches: [Fraction],
  wanted: [Fraction],
  made: Fraction,
) {
  require 0 <= at < foods.size, 0 <= step < batches.size, wanted.size == foods.size
  require foods[at].source is some(source) and source == step
  require foods[at].unit is :item, foods[at].can_be_scaled(), is_made_alone(foods, at)
  require makes_just_enough(foods, step, batches[step], batches, wanted, fraction.zero, size: none)
  require is_product(made, foods[at].stock.total, batches[step]), made.bottom == 1
  claim is_just_enough(made, :item, demand(foods[at], batches, wanted[at]))

  spec need = demand(foods[at], batches, wanted[at])
  spec yield = foods[at].stock.total
  in_order(need, exact(yield).times(exact(batches[step])), exact(made))
  prove need.at_most(exact(made))
  if made.top > 0 {
    spec one_fewer = fraction.whole(made.top - 1)
    spec count = fraction.ratio(made.top - 1, yield.top)
    division_is_unique(yield.top * count.top, count.bottom, made.top - 1, 0)
    prove not makes_enough(foods[at], count, need)
    product_is_exact(one_fewer, yield, count)
    prove not need.at_most(exact(one_fewer))
  }
}
