part of recipe

// If no more foods go to a step, its count of them is no higher.
proof fn no_new_inputs(foods: [Food], before: [Food], step: Size) {
  require foods.size == before.size
  require every at, food in foods {
    if food.stock.goes_to(:step(step)) { before[at].stock.goes_to(:step(step)) }
  }

  claim input_count(foods, step) <= input_count(before, step)

  if foods.size > 0 {
    no_new_inputs(foods[..foods.size - 1], before[..foods.size - 1], step)
  }
}
