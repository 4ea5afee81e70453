// Where the dialogue stands, and how each command moves it on.
import ./command { Change }
import ./describe
import ./recipe { Need, Recipe }
import ./reply { refusal, Reply }

pub type Dialogue { pub readonly recipe: Recipe = Recipe() }

pub fn Dialogue.new() -> Dialogue { Dialogue {} }

// If this fails, discard the dialogue, since it may be partly changed.
pub fn Dialogue.apply(edit self, change: Change) -> Reply {
  match change {
    :ingredient(food) => {
      @recipe.add_ingredient(food)
      reply.ok("Listed {food.quantity.unit.show_of(food.quantity.amount, food.name)}.")
    }
    :step(action, inputs, outputs) => {
      needs = @recipe.needs(inputs)
      @recipe.add_step(action, outputs)
      @supply_step(needs)
    }
  }
}

fn Dialogue.supply_step(edit self, needs: [Need]) -> Reply {
  for need in needs {
    if not @recipe.supply(need) {
      fail refusal("There isn't enough {@recipe.foods[need.food].name}.")
    }
  }

  reply.ok(describe.step(@recipe, @recipe.steps.size - 1))
}

pub fn Dialogue.trace(self) -> Reply {
  counts = "{@recipe.foods.size.with_noun("food", "foods")} in {@recipe.steps.size.with_noun("step", "steps")}"
  reply.ok("{counts}.", describe.trace(@recipe))
}
