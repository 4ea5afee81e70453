part of several_tables

// A table spends no more than is on it.
proof fn spends_what_is_shown(tables: [Table], food: Size) {
  require tables.size > 0

  spec earlier = tables[..tables.size - 1]
  spec shot = tables[tables.size - 1].shots.get(food)
  claim spent(tables, food).at_most(spent(earlier, food).plus(on_table(shot)))

  spec photos = spent_on_photos(earlier, food)
  spec spares = spent_on_spares(earlier, food)
  if shot is some(shown) {
    spec both = exact(shown.amount).plus(as_spares(shown))
    if shown.is_reused {
      sums_regroup(photos, spares, as_spares(shown))
    } else {
      prove spent(tables, food) == spent(earlier, food).plus(both)
    }
  }
}

// What's enough for the last table is enough for the steps, and for all that the shoot spends.
proof fn all_uses_fit(total: Exact, for_steps: Exact, wanted: Exact, tables: [Table], food: Size) {
  require tables.size > 0

  spec asked =
    spent(tables[..tables.size - 1], food).plus(on_table(tables[tables.size - 1].shots.get(food)))

  require wanted.equals(asked), wanted.plus(for_steps).at_most(total)

  claim spent(tables, food).plus(for_steps).at_most(total) and for_steps.at_most(total)

  spends_what_is_shown(tables, food)
  in_order(spent(tables, food), asked, wanted)
  adding_keeps_order(spent(tables, food), wanted, for_steps)
  prove for_steps.at_most(wanted.plus(for_steps))
  in_order(for_steps, wanted.plus(for_steps), total)
}

// The greatest need, rounded up if it has to be, is the least purchase.
proof fn rounding_is_least(
  total: Fraction,
  most: Fraction,
  food: Food,
  at: Size,
  turns: [Turn],
  peak: Int,
) {
  require 0 <= peak < turns.size, exact(most).equals(turns[peak].need(food, at))
  require every turn in turns { turn.need(food, at).at_most(exact(most)) }
  require is_just_enough(total, food.unit, exact(most))
  claim is_least_purchase(total, food, at, turns)

  spec need = turns[peak].need(food, at)

  if food.unit is :item {
    scaling.same_ceiling(total.top, most.top, most.bottom, need.top, need.bottom)
  }
}

// If no step that takes a food is done more often, no more of it is taken.
proof fn taken_keeps_order(portions: [Portion], fewer: [Fraction], more: [Fraction]) {
  require fewer.size == more.size
  require every portion in portions {
    if portion.to is :step(step) and step < fewer.size { at_most(fewer[step], more[step]) }
  }

  claim taken(portions, fewer).at_most(taken(portions, more))

  last = portions.last() else return
  spec earlier = portions[..portions.size - 1]
  taken_keeps_order(earlier, fewer, more)
  if last.to is :step(step) and step < fewer.size {
    spec small = exact(last.amount).times(exact(fewer[step]))
    spec large = exact(last.amount).times(exact(more[step]))
    if last.amount.top > 0 {
      scaling_keeps_order(exact(fewer[step]), exact(more[step]), exact(last.amount))
    }

    adding_keeps_order(taken(earlier, fewer), taken(earlier, more), small)
    adding_keeps_order(small, large, taken(earlier, more))
    in_order(taken(portions, fewer), taken(earlier, more).plus(small), taken(portions, more))
  }
}

proof fn demand_keeps_order(food: Food, fewer: [Fraction], more: [Fraction], wanted: Fraction) {
  require fewer.size == more.size
  require every portion in food.stock.portions {
    if portion.to is :step(step) and step < fewer.size { at_most(fewer[step], more[step]) }
  }

  claim demand(food, fewer, wanted).at_most(demand(food, more, wanted))

  taken_keeps_order(food.stock.portions, fewer, more)
}

// Only later steps take what a step makes. If they're done no more often than in `other`, its count
// for this step would be enough for them, so this step is done no more often either.
proof fn later_steps_do_less(
  recipe: Recipe,
  sizes: StepSizes,
  turn: Turn,
  done: [Fraction],
  other: [Fraction],
  first: Int,
) {
  require turn.cooks_just_enough(recipe, done, sizes),
    other.size == done.size,
    0 <= first <= done.size
  require every step, count in other {
    at_most(done[step], count)
      and meets_demand(recipe.foods, step, count, other, turn.wanted)
      and makes_whole_items(recipe.foods, step, count)
      and fits_size(count, sizes.get(step))
  }

  decreases done.size - first
  claim every step in first..done.size { at_most(turn.so_far[step], other[step]) }

  if first == done.size { return }
  later_steps_do_less(recipe, sizes, turn, done, other, first + 1)
  prove every at, food in recipe.foods {
    if food.source == first {
      at < turn.wanted.size
        and makes_enough(food, other[first], demand(food, turn.so_far, turn.wanted[at]))
    }
  } by {
    demand_keeps_order(food, turn.so_far, other, turn.wanted[at])
    in_order(
      demand(food, turn.so_far, turn.wanted[at]),
      demand(food, other, turn.wanted[at]),
      exact(food.stock.total).times(exact(other[first])),
    )
  }
}
