// Where the dialogue stands, and how each command moves it on.
import ./command { Answer, Change }
import ./describe
import ./mention { Mention }
import ./questions
import ./recipe { Need, NewFood, Recipe }
import ./reply { refusal, Reply }

// While the dialogue is `short`, the latest step still lacks these inputs, and the question is
// about the first.
pub type Mode = entering | short(List<Need>)

pub type Dialogue { pub readonly recipe: Recipe = Recipe(), pub readonly mode: Mode = :entering }

pub fn Dialogue.new() -> Dialogue { Dialogue {} }

// If this fails, discard the dialogue, since it may be partly changed.
pub fn Dialogue.apply(edit self, change: Change) -> Reply {
  match (copy @mode, change) {
    (:entering, :ingredient(food)) => @add_ingredient(food)
    (:entering, :step(action, inputs, outputs)) => @add_step(action, inputs, outputs)
    (:short(needs), :answer(answer)) => @settle_shortage(needs, answer)
    (:short(_), _) => fail refusal("Answer the question first, or UNDO.")
    (_, :answer(_)) => fail refusal("There's no question to answer.")
  }
}

pub fn Dialogue.trace(self) -> Reply {
  foods = @recipe.foods.size.with_noun("food", "foods")
  steps = @recipe.steps.size.with_noun("step", "steps")
  reply.ok("{foods} in {steps}.", describe.trace(@recipe))
}

// ## Entering the recipe

fn Dialogue.add_ingredient(edit self, food: NewFood) -> Reply {
  @recipe.add_ingredient(food)
  reply.ok("Listed {food.quantity.unit.show_of(food.quantity.amount, food.name)}.")
}

fn Dialogue.add_step(edit self, action: Str, inputs: [Mention], outputs: [NewFood]) -> Reply {
  needs = @recipe.needs(inputs)
  @recipe.add_step(action, outputs)
  @supply_step(needs)
}

// Gives the latest step its inputs, and stops to ask at the first that has run out.
fn Dialogue.supply_step(edit self, needs: [Need]) -> Reply {
  for at, need in needs {
    if not @recipe.supply(need) {
      @mode = :short(copy needs[at..])
      return questions.shortage(@recipe.foods[need.food], need.amount)
    }
  }

  @mode = :entering
  reply.ok(describe.step(@recipe, @recipe.steps.size - 1))
}

fn Dialogue.settle_shortage(edit self, take needs: List<Need>, answer: Answer) -> Reply {
  before = copy @recipe
  stock = before.foods[needs[0].food].stock
  match answer {
    :use_rest if not stock.left.is_zero() => needs[0].amount = stock.left
    :split(share) if not stock.portions.is_empty() => {
      needs[0].amount = stock.total.times(share)
      @recipe.make_room(needs[0])
    }
    else => fail refusal("That isn't one of the choices.")
  }

  next = @supply_step(needs)
  Reply { ..next, details: describe.changes(before, @recipe) + next.details }
}
