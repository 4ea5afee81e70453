// The arithmetic that claims use for sums of portions. It's never built, so it has no limit on size
// and doesn't reduce its fractions.
import ./fraction { at_most, Fraction, is_product, is_sum }

pub spec data Exact { top: Int, bottom: Int } where top >= 0 and bottom >= 1

pub spec fn exact(amount: Fraction) -> Exact { Exact { top: amount.top, bottom: amount.bottom } }

pub spec fn Exact.plus(self, other: Exact) -> Exact {
  opaque

  Exact { top: @top * other.bottom + other.top * @bottom, bottom: @bottom * other.bottom }
}

pub spec fn Exact.times(self, other: Exact) -> Exact {
  opaque

  Exact { top: @top * other.top, bottom: @bottom * other.bottom }
}

pub spec fn Exact.at_most(self, other: Exact) -> Bool {
  opaque

  @top * other.bottom <= other.top * @bottom
}

pub spec fn Exact.equals(self, other: Exact) -> Bool { @at_most(other) and other.at_most(self) }

// ## Laws

pub proof fn in_order(a: Exact, b: Exact, c: Exact) {
  claim if a.at_most(b) and b.at_most(c) { a.at_most(c) }
  claim if c.at_most(b) and b.at_most(a) { c.at_most(a) }
}

pub proof fn adding_keeps_order(a: Exact, b: Exact, added: Exact) {
  claim a.at_most(b) == a.plus(added).at_most(b.plus(added))
  claim a.at_most(b) == added.plus(a).at_most(added.plus(b))
}

pub proof fn equal_sums(a: Exact, b: Exact, c: Exact, d: Exact) {
  require a.equals(c), b.equals(d)
  claim a.plus(b).equals(c.plus(d))
}

pub proof fn scaling_keeps_order(a: Exact, b: Exact, factor: Exact) {
  require factor.top > 0
  claim a.at_most(b) == factor.times(a).at_most(factor.times(b))
}

pub proof fn scaling_distributes(a: Exact, b: Exact, factor: Exact) {
  claim factor.times(a.plus(b)).equals(factor.times(a).plus(factor.times(b)))
}

pub proof fn sums_regroup(a: Exact, b: Exact, c: Exact) {
  claim a.plus(b).plus(c) == a.plus(b.plus(c)) and a.plus(b) == b.plus(a)
}

pub proof fn sum_is_exact(sum: Fraction, a: Fraction, b: Fraction) {
  claim is_sum(sum, a, b) == exact(sum).equals(exact(a).plus(exact(b)))
}

// Adding to a running total keeps it equal to the sum that it stands for.
pub proof fn adds_exactly(sum: Fraction, a: Fraction, b: Fraction, exact_a: Exact, exact_b: Exact) {
  require is_sum(sum, a, b), exact(a).equals(exact_a), exact(b).equals(exact_b)
  claim exact(sum).equals(exact_a.plus(exact_b))

  equal_sums(exact(a), exact(b), exact_a, exact_b)
}

pub proof fn part_is_smaller(sum: Fraction, part: Fraction, rest: Fraction) {
  require is_sum(sum, part, rest)
  claim exact(part).at_most(exact(sum))

  sum_is_exact(sum, part, rest)
}

pub proof fn product_is_exact(product: Fraction, a: Fraction, b: Fraction) {
  claim is_product(product, a, b) == exact(product).equals(exact(a).times(exact(b)))
}

// If what's left and what's gone make up a total, what's left covers just what the total has room
// for.
pub proof fn rest_covers(total: Exact, left: Exact, gone: Exact, more: Exact) {
  require total.equals(left.plus(gone))
  claim more.plus(gone).at_most(total) == more.at_most(left)

  in_order(more.plus(gone), left.plus(gone), total)
}

// A portion that the total has room for can be taken from what's left, and is then part of what's
// gone.
pub proof fn can_take(total: Exact, left: Fraction, gone: Exact, portion: Fraction, size: Exact) {
  require total.equals(exact(left).plus(gone)),
    exact(portion).equals(size),
    gone.plus(size).at_most(total)
  claim at_most(portion, left)
  claim every rest: Fraction {
    if is_sum(left, rest, portion) { total.equals(exact(rest).plus(gone.plus(size))) }
  } by {
    sum_is_exact(left, rest, portion)
    equal_sums(exact(rest), exact(portion), exact(rest), size)
    equal_sums(exact(left), gone, exact(rest).plus(size), gone)
    sums_regroup(exact(rest), size, gone)
    in_order(total, exact(left).plus(gone), exact(rest).plus(size).plus(gone))
  }

  rest_covers(total, exact(left), gone, size)
}

// If there's room for two portions together, they can be taken one after the other, and what then
// remains is less by just their sum.
pub proof fn both_fit(left: Fraction, first: Fraction, second: Fraction, both: Exact) {
  require exact(first).plus(exact(second)).equals(both), both.at_most(exact(left))
  claim at_most(first, left)
  claim every rest: Fraction {
    if is_sum(left, rest, first) {
      at_most(second, rest) and every remains: Fraction {
        if is_sum(rest, remains, second) { exact(left).equals(exact(remains).plus(both)) }
      }
    }
  } by {
    can_take(exact(left), rest, exact(first), second, exact(second))
    prove every remains: Fraction {
      if is_sum(rest, remains, second) { exact(left).equals(exact(remains).plus(both)) }
    } by {
      equal_sums(exact(remains), exact(first).plus(exact(second)), exact(remains), both)
    }
  }

  spec sum = exact(first).plus(exact(second))
  in_order(sum, both, exact(left))
  prove exact(first).at_most(sum)
}
