// What the claims about a recipe mean. None of this is built.
part of recipe

// Whether a name is a food's own, or is its singular or plural and no food's own.
pub spec fn Recipe.can_mean(self, name: Str, food: Size) -> Bool {
  food < @foods.size
    and if @foods[food].name != name {
      mention.differ_by_plural(@foods[food].name, name)
        and every other in @foods { other.name != name }
    }
}

pub spec fn is_accounted_for(recipe: Recipe) -> Bool {
  every food in recipe.foods { food.stock.left.top == 0 }
}

// ## Supplying the latest step

pub spec fn are_distinct(needs: [Need]) -> Bool {
  every at, need in needs {
    every earlier in 0..at { needs[earlier].food != need.food }
  }
}

// Whether a food is there in time for the latest step, which hasn't had any of it yet.
pub spec fn Recipe.can_supply(self, food: Size) -> Bool {
  food < @foods.size
    and @steps.size > 0
    and @foods[food].is_ready_for(@steps.size - 1)
    and not @foods[food].stock.goes_to(:step(@steps.size - 1))
}

// Whether the latest step can take this many more foods.
pub spec fn Recipe.has_room_for(self, count: Int) -> Bool {
  @steps.size > 0 and input_count(@foods, @steps.size - 1) + count <= max_inputs
}

// Whether none of a food has gone to a step with a stated yield.
pub spec fn Recipe.can_cut_back(self, food: Size) -> Bool {
  food < @foods.size and every portion in @foods[food].stock.portions {
    if portion.to is :step(step) { @steps.get(step)?.has_stated_yield != true }
  }
}

// ## Before and after a change

// Whether the latest step can still be given what it could before.
pub spec fn Recipe.can_still_supply(self, before: Recipe) -> Bool {
  every food in 0..before.foods.size {
    if before.can_supply(food) { @can_supply(food) }
  }
}

// Whether each step takes no more foods than it did.
pub spec fn Recipe.adds_no_inputs(self, before: Recipe) -> Bool {
  every step: Size { input_count(@foods, step) <= input_count(before.foods, step) }
}

// Whether each step with a stated yield still has it, and has at least as much of every food.
pub spec fn Recipe.keeps_stated_yields(self, before: Recipe) -> Bool {
  @foods.size >= before.foods.size
    and @steps.size >= before.steps.size
    and (every at, step in before.steps { @steps[at] == step })
    and every at, food in before.foods {
      every portion in food.stock.portions {
        if portion.to is :step(step) and before.steps.get(step)?.has_stated_yield == true {
          @foods[at].stock.covers(portion)
        }
      }
    }
}

pub spec fn Recipe.keeps_units(self, before: Recipe) -> Bool {
  @foods.size >= before.foods.size
    and every at, food in before.foods { @foods[at].unit == food.unit }
}

// Whether all is as it was, apart from one food's stock.
pub spec fn Recipe.differs_only_in(self, food: Size, before: Recipe) -> Bool {
  @steps == before.steps
    and food < @foods.size
    and food < before.foods.size
    and @foods
      == before.foods.with_item_at(food, Food { ..before.foods[food], stock: @foods[food].stock })
}

// Whether each step keeps its proportions, and has grown just enough to leave what's wanted.
pub spec fn Recipe.is_scaled_up(
  self,
  before: Recipe,
  batches: [Fraction],
  wanted: [Fraction],
) -> Bool {
  @steps == before.steps
    and batches.size == @steps.size
    and @foods.size == before.foods.size
    and wanted.size == @foods.size
    and (every step, count in batches {
      makes_just_enough(before.foods, step, count, batches, wanted, fraction.one, size: none)
    })
    and every at, food in @foods {
      is_scaled(food, before.foods[at], batches)
        and is_stocked(food.stock, before.foods[at], batches, wanted[at], fraction.one)
        and at_most(wanted[at], food.stock.left)
    }
}
