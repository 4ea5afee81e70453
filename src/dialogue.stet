// Where the dialogue stands, and which commands it accepts there. Its parts carry them out.
part dialogue_entering, dialogue_questions, dialogue_shots

import ./command { Answer, Change, Inputs }
import ./cook_sheet
import ./describe
import ./fraction { at_most, Fraction }
import ./mention { Mention }
import ./one_table
import ./questions
import ./recipe { are_distinct, is_accounted_for, Need, NewFood, Recipe }
import ./reply { not_a_choice, refusal, Refusal, Reply }
import ./several_tables
import ./shortage
import ./shot_list { can_be_cut, max_tables, Shot, Spares, Table, TableNumber }
import ./step_size { StepSize, StepSizes }
import ./stock { Portion }

pub type Mode =
  | entering
  | short(List<Need>)   // The latest step lacks these inputs, and the question is about the first.
  | unused(food: Size)  // The question is where the rest of this food goes.
  | shooting

pub type Dialogue {
  pub readonly recipe: Recipe = Recipe(),
  pub readonly mode: Mode = :entering,
  // They're frozen so that the copies which UNDO keeps can share them.
  pub readonly tables: List<Frozen<Table>> = empty_tables(),
  pub readonly chosen: TableNumber = 1,
  pub readonly sizes: StepSizes = Map(),
}
  // Shot mode is closed until all of the recipe's food has somewhere to go.
  claim if @mode is :shooting { is_accounted_for(@recipe) }
  claim if @mode is :short(needs) { can_supply_all(@recipe, needs) }
  // No photograph or spare of a counted food has to be put together from scraps.
  claim every table in @tables {
    every food, shot in table.shots {
      food < @recipe.foods.size and if @recipe.foods[food].unit is :item { can_be_cut(shot) }
    }
  }
  claim @tables.size == max_tables and every at, table in @tables { table.number == at + 1 }
  // A counted food is cut for a shot only on the first table, and such pieces never come back.
  claim every at, table in @tables {
    every food, shot in table.shots {
      is_counted = food < @recipe.foods.size and @recipe.foods[food].unit is :item
      if is_counted and shot.amount.bottom > 1 { at == 0 and not shot.is_reused }
    }
  }

pub fn Dialogue.new() -> Dialogue { Dialogue {} }

// If this fails, discard the dialogue, since it may be partly changed.
pub fn Dialogue.apply(edit self, change: Change) -> Reply {
  // An answer that names a food is accepted only for a question about that food.
  claim if succeeds and change is :answer(_, some(name)) {
    (old self).food_in_question() is some(food) and (old @recipe).can_mean(name, food)
  }

  // An ADD or ROUND that names a food is accepted only for the step that makes it.
  claim if succeeds and change.named_step() is some(step) and step.making is some(name) {
    any at, food in (old @recipe).foods {
      (old @recipe).can_mean(name, at) and food.source == step.at
    }
  }

  // ROUND changes nothing but the sizes, and no other command changes them.
  claim if change is :round(_, _) {
    identical(self, Dialogue { ..old self, sizes: @sizes })
  } else {
    identical(@sizes, old @sizes)
  }

  @check_names(change)
  match (copy @mode, change) {
    (:entering, :ingredient(food)) => @add_ingredient(food)
    (:entering, :step(action, inputs, outputs)) => @add_step(action, inputs, outputs)
    (:entering, :done) => @finish()
    (:shooting, :reopen) => @reopen()
    (:shooting, :choose_table(number)) => @choose_table(number)
    (:shooting, :show(stage, spares, is_reused)) => @show(stage, spares, is_reused)
    (:shooting, :drop(name)) => @drop_shot(name)
    (:shooting, :round(step, size)) => @round(step.at, size)
    (:unused(food), :answer(answer, _)) => @settle_leftover(food, answer)
    (:short(needs), :answer(answer, _)) => @settle_shortage(needs, answer)
    (:short(_) | :unused(_), _) => fail refusal("Answer the question first, or UNDO.")
    (_, :answer(_, _)) => fail refusal("There's no question to answer.")
    (:entering, _) => fail needs_shot_mode()
    (:shooting, _) => fail refusal("This is shot mode. EDIT goes back to the recipe.")
  }
}

// Fails if a line names a step's output or a question's food that isn't the one it would act on.
// That refusal comes ahead of any about the mode.
fn Dialogue.check_names(self, change: Change) {
  if change.named_step() is some(step) and step.making is some(name) {
    @recipe.check_makes(step.at, name)
  }

  if change is :answer(_, some(name))
      and @food_in_question() is some(food)
      and not @recipe.is_called(food, name) {
    fail refusal("This question is about {@recipe.foods[food].name}.")
  }
}

fn needs_shot_mode() -> Refusal {
  refusal("That's for shot mode. Finish the recipe with DONE first.")
}

pub fn Dialogue.trace(self) -> Reply {
  foods = @recipe.foods.size.with_noun("food", "foods")
  steps = @recipe.steps.size.with_noun("step", "steps")
  reply.ok("{foods} in {steps}.", describe.trace(@recipe))
}
