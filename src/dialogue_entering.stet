// Entering a recipe, finishing it, and coming back to it.
part of dialogue

fn Dialogue.add_ingredient(edit self, food: NewFood) -> Reply {
  proved require @mode is :entering

  @recipe.add_ingredient(food)
  reply.ok("Listed {food.quantity.unit.show_of(food.quantity.amount, food.name)}.")
}

fn Dialogue.add_step(edit self, action: Str, inputs: Inputs, outputs: [NewFood]) -> Reply {
  proved require @mode is :entering

  needs = @recipe.needs(inputs)
  @recipe.add_step(action, needs, outputs)
  @supply_step(needs)
}

fn Dialogue.finish(edit self) -> Reply {
  proved require @mode is :entering

  if @recipe.steps.is_empty() { fail refusal("Enter a STEP first.") }
  if @recipe.dish() is some(dish) { @recipe.place_rest(dish, :served) }
  @ask_about_leftovers()
}

fn Dialogue.reopen(edit self) -> Reply {
  @mode = :entering
  @recipe.reopen()
  reply.ok("Back in the recipe. What was served or discarded is free to use again.")
}
