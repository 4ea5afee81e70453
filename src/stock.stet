// An amount of one food, and where each part of it goes. Recipes and plans both keep their books
// in these, and no other module can write the fields.
import ./fraction { is_sum, Fraction }

// A step is named by its position in the recipe, from 0.
pub type Destination = step(Size) | served | photo | spares | discarded

pub data Portion { to: Destination, amount: Fraction }

pub type Stock {
  pub readonly total: Fraction,
  pub readonly portions: List<Portion>,
  pub readonly left: Fraction,
}
  // The portions and what's left add up to exactly the total. So none is lost, and no two overlap.
  claim adds_up(@total, @portions, @left)
  claim every portion in @portions { portion.amount.top > 0 }
  // No place gets two portions.
  claim every at, portion in @portions {
    every earlier in 0..at { @portions[earlier].to != portion.to }
  }

// The sum of some portions is `sum_top` over `sum_bottom`.
pub spec fn sum_top(portions: [Portion]) -> Int {
  claim result >= 0

  last = portions.last() else return 0
  earlier = portions[..portions.size - 1]
  sum_top(earlier) * last.amount.bottom + last.amount.top * sum_bottom(earlier)
}

pub spec fn sum_bottom(portions: [Portion]) -> Int {
  claim result >= 1

  last = portions.last() else return 1
  sum_bottom(portions[..portions.size - 1]) * last.amount.bottom
}

pub spec fn adds_up(total: Fraction, portions: [Portion], left: Fraction) -> Bool {
  total.top * (sum_bottom(portions) * left.bottom)
    == (sum_top(portions) * left.bottom + left.top * sum_bottom(portions)) * total.bottom
}

pub spec fn Stock.goes_to(self, to: Destination) -> Bool {
  any portion in @portions { portion.to == to }
}

pub fn Stock.new(total: Fraction) -> Stock {
  claim result.total == total and result.left == total and result.portions.is_empty()

  Stock { total, portions: [], left: total }
}

pub fn Stock.can_give(self, amount: Fraction) -> Bool { not amount.exceeds(@left) }

// Sends a portion of what's left somewhere. A portion of nothing isn't recorded.
pub fn Stock.give(edit self, to: Destination, amount: Fraction) {
  require @can_give(amount)
  proved require not @goes_to(to)
  claim @total == old @total
  claim if succeeds { is_sum(old @left, @left, amount) }
  claim if succeeds and not amount.is_zero() {
    @portions == old @portions + [Portion { to, amount }]
  } else {
    self == old self
  }

  if amount.is_zero() { return }
  rest = @left.minus(amount)
  proof still_adds_up(@total, @portions, @left, Portion { to, amount }, rest)
  @left = rest
  @portions.push(Portion { to, amount })
}

pub fn Stock.give_rest(edit self, to: Destination) {
  proved require not @goes_to(to)
  claim @total == old @total and @left.is_zero()
  claim @portions
    == old @portions + if (old @left).is_zero() { [] } else { [Portion { to, amount: old @left }] }

  if @left.is_zero() { return }
  @portions.push(Portion { to, amount: @left })
  @left = fraction.zero
}

// Puts the chosen portions back with what's left.
pub fn Stock.take_back(edit self, is_chosen: fn(Destination) -> Bool) {
  claim @total == old @total
  claim if succeeds {
    @portions == (old @portions).filter(portion => not is_chosen(portion.to))
  } else {
    self == old self
  }

  var stock = Stock(@total)
  for portion in @portions {
    if not is_chosen(portion.to) { stock.give(portion.to, portion.amount) }
  }

  self = stock
}

// Returns how much goes to one place.
pub fn Stock.given(self, to: Destination) -> Fraction {
  claim every portion in @portions {
    if portion.to == to { result == portion.amount }
  }

  claim @goes_to(to) or result.top == 0

  @portions.first_where(portion => portion.to == to)?.amount else fraction.zero
}

// Moving a portion out of what's left keeps the books balanced.
proof fn still_adds_up(
  total: Fraction,
  portions: [Portion],
  left: Fraction,
  next: Portion,
  rest: Fraction,
) {
  require adds_up(total, portions, left), is_sum(left, rest, next.amount)
  claim adds_up(total, portions + [next], rest)

  spec top = sum_top(portions)
  spec bottom = sum_bottom(portions)
  spec new_top = top * next.amount.bottom + next.amount.top * bottom
  spec new_bottom = bottom * next.amount.bottom
  prove sum_top(portions + [next]) == new_top and sum_bottom(portions + [next]) == new_bottom

  // Both sides are multiplied by `left.bottom`, so that each requirement can be substituted.
  spec scale = next.amount.bottom * rest.bottom
  prove total.top * (bottom * left.bottom) * scale
    == (top * left.bottom + left.top * bottom) * total.bottom * scale
  prove left.top * (rest.bottom * next.amount.bottom) * (bottom * total.bottom)
    == (rest.top * next.amount.bottom + next.amount.top * rest.bottom) * left.bottom
      * (bottom * total.bottom)
  prove total.top * (new_bottom * rest.bottom) * left.bottom
    == (new_top * rest.bottom + rest.top * new_bottom) * total.bottom * left.bottom
  prove total.top * (new_bottom * rest.bottom)
    == (new_top * rest.bottom + rest.top * new_bottom) * total.bottom
}
