part of shoot

// Adding to a running total keeps it equal to the sum that it stands for.
proof fn adds_exactly(sum: Fraction, a: Fraction, b: Fraction, exact_a: Exact, exact_b: Exact) {
  require is_sum(sum, a, b), exact(a).equals(exact_a), exact(b).equals(exact_b)
  claim exact(sum).equals(exact_a.plus(exact_b))

  sum_is_exact(sum, a, b)
  equal_sums(exact(a), exact(b), exact_a, exact_b)
  in_order(exact(sum), exact(a).plus(exact(b)), exact_a.plus(exact_b))
}

// A table spends no more than is on it.
proof fn spends_what_is_shown(tables: [Table], food: Size) {
  require tables.size > 0

  spec earlier = tables[..tables.size - 1]
  spec shot = tables[tables.size - 1].shots.get(food)
  claim spent(tables, food).at_most(spent(earlier, food).plus(on_table(shot)))

  spec photos = spent_on_photos(earlier, food)
  spec spares = spent_on_spares(earlier, food)
  if shot is some(shown) {
    spec both = exact(shown.amount).plus(as_spares(shown))
    prove both.at_most(on_table(shot)) and as_spares(shown).at_most(on_table(shot))
    if shown.is_reused {
      sums_regroup(photos, spares, as_spares(shown))
      adding_keeps_order(as_spares(shown), on_table(shot), spent(earlier, food))
    } else {
      prove spent(tables, food) == spent(earlier, food).plus(both)
      adding_keeps_order(both, on_table(shot), spent(earlier, food))
    }
  }
}

// What's enough for the last table is enough for the steps, and for all that the shoot spends.
proof fn all_uses_fit(total: Exact, for_steps: Exact, wanted: Exact, tables: [Table], food: Size) {
  require tables.size > 0

  spec asked =
    spent(tables[..tables.size - 1], food).plus(on_table(tables[tables.size - 1].shots.get(food)))

  require wanted.equals(asked), wanted.plus(for_steps).at_most(total)

  claim spent(tables, food).plus(for_steps).at_most(total) and for_steps.at_most(total)

  spends_what_is_shown(tables, food)
  in_order(spent(tables, food), asked, wanted)
  adding_keeps_order(spent(tables, food), wanted, for_steps)
  in_order(spent(tables, food).plus(for_steps), wanted.plus(for_steps), total)
  prove for_steps.at_most(wanted.plus(for_steps))
  in_order(for_steps, wanted.plus(for_steps), total)
}

// If there's room for two portions together, they can be taken one after the other.
proof fn both_fit(
  total: Exact,
  left: Fraction,
  gone: Exact,
  first: Fraction,
  first_size: Exact,
  second: Fraction,
  second_size: Exact,
) {
  require total.equals(exact(left).plus(gone)),
    first_size.plus(second_size).plus(gone).at_most(total)
  require exact(first).equals(first_size), exact(second).equals(second_size)
  claim at_most(first, left)
  claim every rest: Fraction {
    if is_sum(left, rest, first) { at_most(second, rest) }
  } by {
    can_take(total, rest, gone.plus(first_size), second, second_size)
  }

  spec all = gone.plus(first_size).plus(second_size)
  prove all == first_size.plus(second_size).plus(gone)
  prove gone.plus(first_size).at_most(all)
  in_order(gone.plus(first_size), all, total)
  can_take(total, left, gone, first, first_size)
}

// The greatest need, rounded up if it has to be, is the least purchase.
proof fn rounding_is_least(
  total: Fraction,
  most: Fraction,
  food: Food,
  at: Size,
  turns: [Turn],
  peak: Int,
) {
  require 0 <= peak < turns.size, exact(most).equals(turns[peak].need(food, at))
  require every turn in turns { turn.need(food, at).at_most(exact(most)) }
  require is_just_enough(total, food.unit, exact(most))
  claim is_least_purchase(total, food, at, turns)

  spec need = turns[peak].need(food, at)
  prove exact(most).at_most(exact(total))
  prove every turn in turns { turn.need(food, at).at_most(exact(total)) } by {
    in_order(turn.need(food, at), exact(most), exact(total))
  }

  if food.unit is :item {
    scaling.same_ceiling(total.top, most.top, most.bottom, need.top, need.bottom)
  } else {
    in_order(exact(total), exact(most), need)
  }

  prove is_just_enough(total, food.unit, need)
}
