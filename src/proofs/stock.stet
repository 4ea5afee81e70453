part of stock

// Moving a portion out of what's left keeps the books balanced.
proof fn still_adds_up(
  total: Fraction,
  portions: [Portion],
  left: Fraction,
  next: Portion,
  rest: Fraction,
) {
  require adds_up(total, portions, left), is_sum(left, rest, next.amount)
  claim adds_up(total, portions + [next], rest)

  spec top = sum_top(portions)
  spec bottom = sum_bottom(portions)
  spec new_top = top * next.amount.bottom + next.amount.top * bottom
  spec new_bottom = bottom * next.amount.bottom
  prove sum_top(portions + [next]) == new_top and sum_bottom(portions + [next]) == new_bottom

  // Both sides are multiplied by `left.bottom`, so that each requirement can be substituted.
  spec scale = next.amount.bottom * rest.bottom
  prove total.top * (bottom * left.bottom) * scale
    == (top * left.bottom + left.top * bottom) * total.bottom * scale
  prove left.top * (rest.bottom * next.amount.bottom) * (bottom * total.bottom)
    == (rest.top * next.amount.bottom + next.amount.top * rest.bottom) * left.bottom
      * (bottom * total.bottom)
  prove total.top * (new_bottom * rest.bottom)
    == (new_top * rest.bottom + rest.top * new_bottom) * total.bottom
}

spec fn sum(portions: [Portion]) -> Exact {
  Exact { top: sum_top(portions), bottom: sum_bottom(portions) }
}

proof fn sum_grows(portions: [Portion], count: Int) {
  require 0 <= count <= portions.size
  claim sum(portions[..count]).at_most(sum(portions))

  if count < portions.size {
    spec earlier = portions[..portions.size - 1]
    sum_grows(earlier, count)
    prove sum(earlier).at_most(sum(portions))
  }
}

// There's enough left for a portion if it and the others come to no more than the total.
proof fn has_room(stock: Stock, amount: Fraction, limit: Exact) {
  require sum(stock.portions).plus(exact(amount)).at_most(limit), limit.at_most(exact(stock.total))
  claim stock.can_give(amount)

  in_order(sum(stock.portions).plus(exact(amount)), limit, exact(stock.total))
  can_take(exact(stock.total), stock.left, sum(stock.portions), amount, exact(amount))
}

// A stock with only some of another's first portions has room for the next.
proof fn has_room_to_keep(stock: Stock, before: Stock, at: Int) {
  require 0 <= at < before.portions.size, stock.total == before.total
  require sum(stock.portions).at_most(sum(before.portions[..at]))
  claim stock.can_give(before.portions[at].amount)
  claim sum(stock.portions).at_most(sum(before.portions[..at + 1]))
  claim sum(stock.portions + [before.portions[at]]).at_most(sum(before.portions[..at + 1]))

  spec next = before.portions[at]
  spec so_far = sum(before.portions[..at])
  spec with_next = sum(before.portions[..at + 1])
  prove with_next == so_far.plus(exact(next.amount))
  prove so_far.at_most(with_next)
  adding_keeps_order(sum(stock.portions), so_far, exact(next.amount))
  sum_grows(before.portions, at + 1)
  prove sum(before.portions).at_most(exact(before.left).plus(sum(before.portions)))
  in_order(sum(before.portions), exact(before.left).plus(sum(before.portions)), exact(before.total))
  in_order(with_next, sum(before.portions), exact(before.total))
  has_room(stock, next.amount, with_next)
}

// So does one with all of those portions scaled, if the whole of them would fit at that scale.
proof fn has_room_to_scale(
  stock: Stock,
  portions: [Portion],
  at: Int,
  factor: Fraction,
  next: Portion,
) {
  require 0 <= at < portions.size,
    factor.top > 0,
    is_product(next.amount, portions[at].amount, factor)
  require exact(factor).times(sum(portions)).at_most(exact(stock.total))
  require sum(stock.portions).equals(exact(factor).times(sum(portions[..at])))
  claim stock.can_give(next.amount)
  claim sum(stock.portions + [next]).equals(exact(factor).times(sum(portions[..at + 1])))

  spec so_far = exact(factor).times(sum(portions[..at]))
  spec added = exact(factor).times(exact(portions[at].amount))
  spec with_next = exact(factor).times(sum(portions[..at + 1]))
  prove sum(portions[..at + 1]) == sum(portions[..at]).plus(exact(portions[at].amount))
  prove sum(stock.portions + [next]) == sum(stock.portions).plus(exact(next.amount))
  scaling_distributes(sum(portions[..at]), exact(portions[at].amount), exact(factor))
  equal_sums(sum(stock.portions), exact(next.amount), so_far, added)
  in_order(sum(stock.portions + [next]), so_far.plus(added), with_next)
  sum_grows(portions, at + 1)
  scaling_keeps_order(sum(portions[..at + 1]), sum(portions), exact(factor))
  in_order(with_next, exact(factor).times(sum(portions)), exact(stock.total))
  has_room(stock, next.amount, with_next)
}

// Whether some portions come to less than others, by at least `gap`.
spec fn falls_short(kept: [Portion], portions: [Portion], gap: Fraction) -> Bool {
  opaque

  sum(kept).plus(exact(gap)).at_most(sum(portions))
}

// A gap stays open whether or not the next portion is kept, and leaving that out opens another.
proof fn still_falls_short(kept: [Portion], portions: [Portion], at: Int) {
  require 0 <= at < portions.size, sum(kept).at_most(sum(portions[..at]))

  spec next = portions[at]
  claim falls_short(kept, portions[..at + 1], next.amount)
  claim every gap: Fraction {
    if falls_short(kept, portions[..at], gap) {
      falls_short(kept, portions[..at + 1], gap)
        and falls_short(kept + [next], portions[..at + 1], gap)
    }
  } by {
    spec with_gap = sum(kept).plus(exact(gap))
    prove sum(portions[..at]).at_most(sum(portions[..at + 1]))
    in_order(with_gap, sum(portions[..at]), sum(portions[..at + 1]))
    adding_keeps_order(with_gap, sum(portions[..at]), exact(next.amount))
    prove sum(kept + [next]).plus(exact(gap)) == with_gap.plus(exact(next.amount))
  }

  prove sum(portions[..at + 1]) == sum(portions[..at]).plus(exact(next.amount))
  prove sum(kept + [next]) == sum(kept).plus(exact(next.amount))
  adding_keeps_order(sum(kept), sum(portions[..at]), exact(next.amount))
}

// Of two stocks with the same total, one has left whatever its portions fall short by.
proof fn shortfall_is_left(stock: Stock, before: Stock) {
  require stock.total == before.total
  claim every gap: Fraction {
    if falls_short(stock.portions, before.portions, gap) { at_most(gap, stock.left) }
  } by {
    if falls_short(stock.portions, before.portions, gap) {
      has_room(stock, gap, sum(before.portions))
    }
  }

  prove sum(before.portions).at_most(exact(before.left).plus(sum(before.portions)))

  in_order(sum(before.portions), exact(before.left).plus(sum(before.portions)), exact(before.total))
}

// Scaling the portions by what they may keep, over what they use, makes them come to the former.
proof fn scales_to(stock: Stock, used: Fraction, kept: Fraction, factor: Fraction) {
  require is_sum(stock.total, used, stock.left), is_product(kept, factor, used), factor.top > 0
  claim exact(factor).times(sum(stock.portions)).equals(exact(kept))

  prove exact(stock.total).equals(exact(stock.left).plus(sum(stock.portions)))

  sum_is_exact(stock.total, stock.left, used)
  adding_keeps_order(exact(used), sum(stock.portions), exact(stock.left))
  adding_keeps_order(sum(stock.portions), exact(used), exact(stock.left))
  scaling_keeps_order(exact(used), sum(stock.portions), exact(factor))
  product_is_exact(kept, factor, used)
  in_order(exact(kept), exact(factor).times(exact(used)), exact(factor).times(sum(stock.portions)))
}

proof fn leaves_the_rest(stock: Stock, kept: Fraction, rest: Fraction) {
  require sum(stock.portions).equals(exact(kept)), is_sum(stock.total, kept, rest)
  claim exact(stock.left).equals(exact(rest))

  spec left = exact(stock.left)
  sum_is_exact(stock.total, rest, kept)
  equal_sums(left, sum(stock.portions), left, exact(kept))
  in_order(exact(stock.total), left.plus(sum(stock.portions)), left.plus(exact(kept)))
  in_order(left.plus(exact(kept)), exact(stock.total), exact(rest).plus(exact(kept)))
  adding_keeps_order(left, exact(rest), exact(kept))
  adding_keeps_order(exact(rest), left, exact(kept))
}
