// When REST and SPLIT are allowed, and what they give the latest step, which wants more of a food
// than is left. MORE is always allowed. The other two can't leave any step too little for its
// stated yield.
import ./fraction { Fraction }
import ./recipe { Need, Recipe }
import ./reply { not_a_choice, refusal, Refusal }

// ## REST

pub fn offers_rest(recipe: Recipe, need: Need) -> Bool {
  not recipe.latest_has_stated_yield() and not recipe.foods[need.food].stock.left.is_zero()
}

// Returns what REST gives the step, or fails if it isn't allowed.
pub fn amount_for_rest(recipe: Recipe, need: Need) -> Fraction {
  if offers_rest(recipe, need) { return recipe.foods[need.food].stock.left }
  if recipe.latest_has_stated_yield() { fail too_little_for(recipe.steps.size - 1) }
  fail not_a_choice()
}

// ## SPLIT

// Whether `amount_for_split` would allow any share.
pub fn offers_split(recipe: Recipe, need: Need) -> Bool {
  stock = recipe.foods[need.food].stock
  if stock.portions.is_empty() { return false }

  // A share is less than all. A step with no stated yield can settle for one that's already left.
  can_cut_back = recipe.stated_yield_fed_by(need.food) is none
  if recipe.latest_has_stated_yield() {
    can_cut_back and stock.total.exceeds(need.amount)
  } else {
    can_cut_back or not stock.left.is_zero()
  }
}

// Returns what SPLIT gives the step for this share, or fails if it isn't allowed.
pub fn amount_for_split(recipe: Recipe, need: Need, share: Fraction) -> Fraction {
  stock = recipe.foods[need.food].stock
  if recipe.latest_has_stated_yield() and need.amount.exceeds(stock.total.times(share)) {
    fail too_little_for(recipe.steps.size - 1)
  }

  // There has to be an earlier step to split it with.
  if stock.portions.is_empty() { fail not_a_choice() }

  // Those steps are cut back only if the share isn't already left.
  amount = stock.total.times(share)
  if not stock.can_give(amount) and recipe.stated_yield_fed_by(need.food) is some(step) {
    fail too_little_for(step)
  }

  amount
}

fn too_little_for(step: Size) -> Refusal {
  refusal(
    "That would leave step {step + 1} too little for its stated yield. Answer MORE, or correct its amounts."
  )
}
