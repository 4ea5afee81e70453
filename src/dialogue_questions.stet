// Stopping to ask about food that has run out or is unused, and acting on the answers.
part of dialogue

// Returns none if no question is open.
pub fn Dialogue.food_in_question(self) -> Size? {
  match @mode {
    :short(needs) => needs[0].food
    :unused(food) => food
    :entering | :shooting => none
  }
}

// Puts what an answer changed at the top of the next reply.
fn Dialogue.with_changes(self, before: Recipe, next: Reply) -> Reply {
  Reply { ..next, details: describe.changes(before, @recipe) + next.details }
}

// ## Food that has run out

// Gives the latest step its inputs, and stops to ask at the first that has run out.
fn Dialogue.supply_step(edit self, needs: [Need]) -> Reply {
  proved require can_supply_all(@recipe, needs)
  claim if succeeds {
    is_short = any need in needs {
      not at_most(need.amount, (old @recipe).foods[need.food].stock.left)
    }

    (@mode is :short(_)) == is_short and (result.status is :question) == is_short
  }

  claim if succeeds {
    every need in needs { @provides_for(need) }
  }

  step = @recipe.steps.size - 1
  @mode = :entering
  for at, need in needs {
    invariant @recipe.has_room_for(needs.size - at)
    invariant every later in at..needs.size {
      food = needs[later].food
      @recipe.can_supply(food) and @recipe.foods[food] == (old @recipe).foods[food]
    }

    if not @recipe.supply(need) {
      @mode = :short(copy needs[at..])
      return questions.about_shortage(@recipe, need)
    }
  }

  reply.ok(describe.step(@recipe, step))
}

fn Dialogue.settle_shortage(edit self, take needs: List<Need>, answer: Answer) -> Reply {
  proved require @mode == :short(needs)

  // No answer makes a new step with a stated yield settle for less than it asked for.
  claim if succeeds and (old @recipe).steps.last()?.has_stated_yield == true {
    every need in old needs { @provides_for(need) }
  }

  before = copy @recipe
  match answer {
    :more => @recipe.make_more(needs[0])
    :use_rest => needs[0].amount = shortage.amount_for_rest(@recipe, needs[0])
    :split(share) => {
      needs[0].amount = shortage.amount_for_split(@recipe, needs[0], share)
      @recipe.make_room(needs[0])
    }
    :discard | :serve | :add_to(_) => fail not_a_choice()
  }

  next = @supply_step(needs)
  proof if before.latest_has_stated_yield() { provides_for_less(self, needs[0], (old needs)[0]) }
  @with_changes(before, next)
}

spec fn can_supply_all(recipe: Recipe, needs: [Need]) -> Bool {
  are_distinct(needs)
    and recipe.has_room_for(needs.size)
    and every need in needs { recipe.can_supply(need.food) }
}

// Whether the latest step has at least this much of a food, or is still waiting for it.
spec fn Dialogue.provides_for(self, need: Need) -> Bool {
  is_awaited = @mode is :short(needs) and any awaited in needs {
    awaited.food == need.food and at_most(need.amount, awaited.amount)
  }

  is_given = need.food < @recipe.foods.size
    and @recipe.steps.size > 0
    and @recipe.foods[need.food].stock.covers(Portion {
      to: :step(@recipe.steps.size - 1),
      amount: need.amount,
    })

  need.amount.top == 0 or is_awaited or is_given
}

proof fn provides_for_less(dialogue: Dialogue, more: Need, less: Need) {
  require dialogue.provides_for(more), more.food == less.food, at_most(less.amount, more.amount)
  claim dialogue.provides_for(less)
}

// ## Food that's unused

// Asks about the next food that's unused, or goes to shot mode if there's none.
fn Dialogue.ask_about_leftovers(edit self) -> Reply {
  claim @recipe == old @recipe
  claim if is_accounted_for(@recipe) {
    @mode is :shooting and result.status is :ok
  } else {
    @mode is :unused(food) and @recipe.foods[food].stock.left.top > 0 and result.status is :question
  }

  if @recipe.first_unused() is some(food) {
    @mode = :unused(food)
    return questions.about_leftover(@recipe.foods[food], @recipe.steps.size)
  }

  @mode = :shooting
  stages = @recipe.foods.filter(food => food.source is not none).map(food => food.name)
  reply.ok("Everything is accounted for. Shot mode: SHOW the stages that you want, then PLAN.", [
    "Stages: {stages.join(", ")}",
  ])
}

fn Dialogue.settle_leftover(edit self, food: Size, answer: Answer) -> Reply {
  proved require @mode is :unused(_)

  before = copy @recipe
  match answer {
    :discard => @recipe.place_rest(food, :discarded)
    :serve => @recipe.place_rest(food, :served)
    :add_to(step) => @recipe.place_rest(food, :step(step.at))
    :more | :use_rest | :split(_) => fail not_a_choice()
  }

  next = @ask_about_leftovers()
  @with_changes(before, next)
}
