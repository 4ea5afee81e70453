// A model kitchen that cooks a plan forward, with arithmetic of its own, to see that it works.
import ./fraction
import ./knife
import ./one_table { Plan }
import ./rational { exact, number, Rational }
import ./recipe { Recipe }
import ./shot_list { Shot }
import ./step_size { StepSizes }
import ./stock { Destination, Stock }

fn sent(stock: Stock, to: Destination) -> Rational {
  var sum = number(0)
  for portion in stock.portions {
    if portion.to == to { sum = sum.add(exact(portion.amount)) }
  }

  sum
}

// Shops, cooks each step, and lays the table. Nothing may run out, and what remains has to be just
// what the plan discards.
pub fn expect_it_cooks(recipe: Recipe, shots: Map<Size, Shot>, plan: Plan) {
  var counter =
    plan.foods.map(food => if food.source is none { exact(food.stock.total) } else { number(0) })
  for step, batches in plan.batches {
    for at, food in recipe.foods {
      taken = sent(food.stock, :step(step)).mul(exact(batches))
      expect taken == sent(plan.foods[at].stock, :step(step))
      counter[at] = counter[at].sub(taken)
      expect not counter[at].is_below(number(0))

      if food.source == step {
        counter[at] = exact(food.stock.total).mul(exact(batches))
        expect counter[at] == exact(plan.foods[at].stock.total)
      }
    }
  }

  for at, food in plan.foods {
    shot = shots.get(at) else Shot { amount: fraction.zero, spares: 0 }
    expect sent(food.stock, :photo) == exact(shot.amount)
    expect sent(food.stock, :spares) == exact(shot.amount).mul(number(shot.spares))

    remains = counter[at].sub(exact(shot.amount).mul(number(1 + shot.spares)))
    expect not remains.is_below(number(0))
    expect remains == sent(food.stock, :discarded)
    if food.unit is :item { expect food.stock.total.bottom == 1 }
    if food.unit is :item and shots.has(at) {
      expect not exact(food.stock.total)
        .is_below(knife.items_used(exact(shot.amount), 1 + shot.spares))
    }
  }
}

// Nothing could be bought or made in a smaller amount.
pub fn expect_no_waste(recipe: Recipe, sizes: StepSizes, plan: Plan) {
  for food in plan.foods {
    if food.source is not none { continue }
    surplus = sent(food.stock, :discarded)
    expect if food.unit is :item { surplus.is_below(number(1)) } else { surplus.is_zero() }
  }

  binned = plan.foods.map(food => sent(food.stock, :discarded))
  for step in 0..recipe.steps.size { expect could_not_do_less(recipe, sizes, step, binned) }
}

pub fn expect_size_is_kept(sizes: StepSizes, step: Size, batches: Rational) {
  if sizes.get(step) is some(size) { expect batches.div(exact(size)).is_whole() }
}

// `surplus` has how much of each food there is to spare.
pub fn could_not_do_less(
  recipe: Recipe,
  sizes: StepSizes,
  step: Size,
  surplus: [Rational],
) -> Bool {
  outputs =
    List.filled_by(recipe.foods.size, at => at).filter(at => recipe.foods[at].source == step)
  counts =
    outputs.filter(at => recipe.foods[at].unit is :item).map(at => recipe.foods[at].stock.total.top)

  // Doing the step less, by the smallest part that its size and its items allow, would leave one
  // short.
  part = smallest_part(counts, sizes.get(step).map(size => exact(size)))
    else return outputs.any(at => surplus[at].is_zero())
  outputs.any(at => surplus[at].is_below(exact(recipe.foods[at].stock.total).mul(part)))
}

// Returns none if a step with this size and these counts of items can be done in any amount.
fn smallest_part(counts: [Int], size: Rational?) -> Rational? {
  if size is some(one_size) {
    var part = copy one_size
    while not counts.all(count => part.mul(number(count)).is_whole()) { part = part.add(one_size) }

    return part
  }

  var parts = try counts.first()
  while not counts.all(count => count % parts == 0) { parts -= 1 }

  number(1, parts)
}
