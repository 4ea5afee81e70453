// Where the dialogue stands, and how each command moves it on.
import ./command { Change }
import ./describe
import ./recipe { Recipe }
import ./reply { Reply }

pub type Dialogue { pub readonly recipe: Recipe = Recipe() }

pub fn Dialogue.new() -> Dialogue { Dialogue {} }

// If this fails, discard the dialogue, since it may be partly changed.
pub fn Dialogue.apply(edit self, change: Change) -> Reply {
  match change {
    :ingredient(name, quantity) => {
      @recipe.add_ingredient(name, quantity)
      reply.ok("Listed {quantity.unit.show_of(quantity.amount, name)}.")
    }
  }
}

pub fn Dialogue.trace(self) -> Reply {
  counts = "{@recipe.foods.size.with_noun("food", "foods")} in {@recipe.steps.size.with_noun("step", "steps")}"
  reply.ok("{counts}.", describe.trace(@recipe))
}
