// An amount of one food, and where each part of it goes. Recipes and plans both keep their books
// in these, and no other module can write the fields.
part proofs/stock

import ./exact {
  adding_keeps_order, can_take, equal_sums, exact, Exact, in_order, part_is_smaller,
  product_is_exact, scaling_distributes, scaling_keeps_order, sum_is_exact,
}
import ./fraction { at_most, Fraction, is_product, is_sum }

// A step is named by its position in the recipe, from 0.
pub type Destination = step(Size) | served | photo | spares | discarded

pub data Portion { to: Destination, amount: Fraction }

pub type Stock {
  pub readonly total: Fraction,
  pub readonly portions: List<Portion>,
  pub readonly left: Fraction,
}
  // The portions and what's left add up to exactly the total. So none is lost, and no two overlap.
  claim adds_up(@total, @portions, @left)
  claim every portion in @portions { portion.amount.top > 0 }
  // No place gets two portions.
  claim every at, portion in @portions {
    every earlier in 0..at { @portions[earlier].to != portion.to }
  }

// The sum of some portions is `sum_top` over `sum_bottom`.
pub spec fn sum_top(portions: [Portion]) -> Int {
  claim result >= 0

  last = portions.last() else return 0
  earlier = portions[..portions.size - 1]
  sum_top(earlier) * last.amount.bottom + last.amount.top * sum_bottom(earlier)
}

pub spec fn sum_bottom(portions: [Portion]) -> Int {
  claim result >= 1

  last = portions.last() else return 1
  sum_bottom(portions[..portions.size - 1]) * last.amount.bottom
}

pub spec fn adds_up(total: Fraction, portions: [Portion], left: Fraction) -> Bool {
  total.top * (sum_bottom(portions) * left.bottom)
    == (sum_top(portions) * left.bottom + left.top * sum_bottom(portions)) * total.bottom
}

pub fn Stock.goes_to(self, to: Destination) -> Bool { @portions.any(portion => portion.to == to) }

// Whether at least this portion goes to its place.
pub spec fn Stock.covers(self, wanted: Portion) -> Bool {
  any portion in @portions {
    portion.to == wanted.to and at_most(wanted.amount, portion.amount)
  }
}

pub fn Stock.new(total: Fraction) -> Stock {
  claim result.total == total and result.left == total and result.portions.is_empty()

  Stock { total, portions: [], left: total }
}

pub fn Stock.can_give(self, amount: Fraction) -> Bool {
  claim result == at_most(amount, @left)

  not amount.exceeds(@left)
}

// Sends a portion of what's left somewhere. A portion of nothing isn't recorded.
pub fn Stock.give(edit self, to: Destination, amount: Fraction) {
  require @can_give(amount)
  proved require @can_give(amount), not @goes_to(to)
  claim @total == old @total
  claim if succeeds { is_sum(old @left, @left, amount) }
  claim if succeeds and not amount.is_zero() {
    @portions == old @portions + [Portion { to, amount }]
  } else {
    self == old self
  }

  if amount.is_zero() { return }
  rest = @left.minus(amount)
  proof still_adds_up(@total, @portions, @left, Portion { to, amount }, rest)
  @left = rest
  @portions.push(Portion { to, amount })
}

pub fn Stock.give_rest(edit self, to: Destination) {
  proved require not @goes_to(to)
  claim @total == old @total and @left.is_zero()
  claim @portions
    == old @portions + if (old @left).is_zero() { [] } else { [Portion { to, amount: old @left }] }

  if @left.is_zero() { return }
  @portions.push(Portion { to, amount: @left })
  @left = fraction.zero
}

// Puts the chosen portions back with what's left.
pub fn Stock.take_back(edit self, is_chosen: fn(Destination) -> Bool) {
  claim @total == old @total
  claim if succeeds {
    @portions == (old @portions).filter(portion => not is_chosen(portion.to))
  } else {
    self == old self
  }

  claim if succeeds {
    every portion in old @portions {
      if is_chosen(portion.to) { at_most(portion.amount, @left) }
    }
  }

  var stock = Stock(@total)
  for at, portion in @portions {
    invariant every done in 0..at {
      if is_chosen(@portions[done].to) {
        falls_short(stock.portions, @portions[..at], @portions[done].amount)
      }
    }

    proof has_room_to_keep(stock, self, at)
    proof still_falls_short(stock.portions, @portions, at)
    if not is_chosen(portion.to) { stock.give(portion.to, portion.amount) }
  }

  proof shortfall_is_left(stock, self)
  self = stock
}

// Whether each portion goes where it did, and is `factor` times the size.
pub spec fn are_scaled(portions: [Portion], before: [Portion], factor: Fraction) -> Bool {
  portions.size == before.size and every at, portion in portions {
    portion.to == before[at].to and is_product(portion.amount, before[at].amount, factor)
  }
}

// Whether the portions have shrunk in proportion, to leave `room` and no more.
pub spec fn Stock.is_cut_back(self, before: Stock, room: Fraction) -> Bool {
  @total == before.total
    and exact(@left).equals(exact(room))
    and any factor: Fraction { are_scaled(@portions, before.portions, factor) }
}

pub fn Stock.cut_back(self, room: Fraction) -> Stock {
  require not @can_give(room), @total.exceeds(room)
  claim if succeeds { result.is_cut_back(self, room) }

  kept = @total.minus(room)
  used = @total.minus(@left)
  factor = kept.divided_by(used)
  spec scaled_sum = exact(factor).times(sum(@portions))
  proof part_is_smaller(@total, kept, room)
  proof scales_to(self, used, kept, factor)
  stock = @with_portions_scaled(factor)
  proof in_order(sum(stock.portions), scaled_sum, exact(kept))
  proof leaves_the_rest(stock, kept, room)
  stock
}

fn Stock.with_portions_scaled(self, factor: Fraction) -> Stock {
  proved require factor.top > 0, exact(factor).times(sum(@portions)).at_most(exact(@total))
  claim if succeeds {
    result.total == @total
      and are_scaled(result.portions, @portions, factor)
      and sum(result.portions).equals(exact(factor).times(sum(@portions)))
  }

  var stock = Stock(@total)
  for at, portion in @portions {
    invariant stock.total == @total and are_scaled(stock.portions, @portions[..at], factor)

    amount = portion.amount.times(factor)
    prove amount.top > 0
    proof has_room_to_scale(stock, @portions, at, factor, Portion { to: portion.to, amount })
    stock.give(portion.to, amount)
  }

  stock
}

// Returns how much goes to one place.
pub fn Stock.given(self, to: Destination) -> Fraction {
  claim every portion in @portions {
    if portion.to == to { result == portion.amount }
  }

  claim @goes_to(to) or result.top == 0

  @portions.first_where(portion => portion.to == to)?.amount else fraction.zero
}
