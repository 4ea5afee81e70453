// Where the dialogue stands, and how each command moves it on.
import ./command { Answer, Change, Inputs }
import ./cook_sheet
import ./describe
import ./fraction { at_most, Fraction }
import ./mention { Mention }
import ./one_table
import ./questions
import ./recipe { are_distinct, is_accounted_for, Need, NewFood, Recipe }
import ./reply { not_a_choice, refusal, Reply }
import ./several_tables
import ./shortage
import ./shot_list { can_be_cut, max_tables, Shot, Spares, Table, TableNumber }
import ./step_size { StepSize, StepSizes }
import ./stock { Portion }

pub type Mode =
  | entering
  | short(List<Need>)   // The latest step lacks these inputs, and the question is about the first.
  | unused(food: Size)  // The question is where the rest of this food goes.
  | shooting

pub type Dialogue {
  pub readonly recipe: Recipe = Recipe(),
  pub readonly mode: Mode = :entering,
  // They're frozen so that the copies which UNDO keeps can share them.
  pub readonly tables: List<Frozen<Table>> = empty_tables(),
  pub readonly chosen: TableNumber = 1,
  pub readonly sizes: StepSizes = Map(),
}
  // Shot mode is closed until all of the recipe's food has somewhere to go.
  claim if @mode is :shooting { is_accounted_for(@recipe) }
  claim if @mode is :short(needs) { can_supply_all(@recipe, needs) }
  // No photograph or spare of a counted food has to be put together from scraps.
  claim every table in @tables {
    every food, shot in table.shots {
      food < @recipe.foods.size and if @recipe.foods[food].unit is :item { can_be_cut(shot) }
    }
  }
  claim @tables.size == max_tables and every at, table in @tables { table.number == at + 1 }
  // A counted food is cut for a shot only on the first table, and such pieces never come back.
  claim every at, table in @tables {
    every food, shot in table.shots {
      is_counted = food < @recipe.foods.size and @recipe.foods[food].unit is :item
      if is_counted and shot.amount.bottom > 1 { at == 0 and not shot.is_reused }
    }
  }

spec fn can_supply_all(recipe: Recipe, needs: [Need]) -> Bool {
  are_distinct(needs)
    and recipe.has_room_for(needs.size)
    and every need in needs { recipe.can_supply(need.food) }
}

// Whether the latest step has at least this much of a food, or is still waiting for it.
spec fn Dialogue.provides_for(self, need: Need) -> Bool {
  is_awaited = @mode is :short(needs) and any awaited in needs {
    awaited.food == need.food and at_most(need.amount, awaited.amount)
  }

  is_given = need.food < @recipe.foods.size
    and @recipe.steps.size > 0
    and @recipe.foods[need.food].stock.covers(Portion {
      to: :step(@recipe.steps.size - 1),
      amount: need.amount,
    })

  need.amount.top == 0 or is_awaited or is_given
}

proof fn provides_for_less(dialogue: Dialogue, more: Need, less: Need) {
  require dialogue.provides_for(more), more.food == less.food, at_most(less.amount, more.amount)
  claim dialogue.provides_for(less)
}

fn empty_tables() -> List<Frozen<Table>> {
  List.filled_by(max_tables, at => Frozen.of(Table { number: at + 1 }))
}

pub fn Dialogue.new() -> Dialogue { Dialogue {} }

// If this fails, discard the dialogue, since it may be partly changed.
pub fn Dialogue.apply(edit self, change: Change) -> Reply {
  // An answer that names a food is accepted only for a question about that food.
  claim if succeeds and change is :answer(_, some(name)) {
    (old self).food_in_question() is some(food) and (old @recipe).can_mean(name, food)
  }

  // An ADD or ROUND that names a food is accepted only for the step that makes it.
  claim if succeeds and change.named_step() is some(step) and step.making is some(name) {
    any at, food in (old @recipe).foods {
      (old @recipe).can_mean(name, at) and food.source == step.at
    }
  }

  // ROUND changes nothing but the sizes, and no other command changes them.
  claim if change is :round(_, _) {
    identical(self, Dialogue { ..old self, sizes: @sizes })
  } else {
    identical(@sizes, old @sizes)
  }

  if change.named_step() is some(step) and step.making is some(name) {
    @recipe.check_makes(step.at, name)
  }

  if change is :answer(_, some(name))
      and @food_in_question() is some(food)
      and not @recipe.is_called(food, name) {
    fail refusal("This question is about {@recipe.foods[food].name}.")
  }

  match (copy @mode, change) {
    (:entering, :ingredient(food)) => @add_ingredient(food)
    (:entering, :step(action, inputs, outputs)) => @add_step(action, inputs, outputs)
    (:entering, :done) => @finish()
    (:shooting, :reopen) => @reopen()
    (:shooting, :choose_table(number)) => @choose_table(number)
    (:shooting, :show(stage, spares, is_reused)) => @show(stage, spares, is_reused)
    (:shooting, :drop(name)) => @drop_shot(name)
    (:shooting, :round(step, size)) => @round(step.at, size)
    (:unused(food), :answer(answer, _)) => @settle_leftover(food, answer)
    (:short(needs), :answer(answer, _)) => @settle_shortage(needs, answer)
    (:short(_) | :unused(_), _) => fail refusal("Answer the question first, or UNDO.")
    (_, :answer(_, _)) => fail refusal("There's no question to answer.")
    (:entering, _) => fail refusal("That's for shot mode. Finish the recipe with DONE first.")
    (:shooting, _) => fail refusal("This is shot mode. EDIT goes back to the recipe.")
  }
}

// Returns none if no question is open.
pub fn Dialogue.food_in_question(self) -> Size? {
  match @mode {
    :short(needs) => needs[0].food
    :unused(food) => food
    :entering | :shooting => none
  }
}

pub fn Dialogue.trace(self) -> Reply {
  foods = @recipe.foods.size.with_noun("food", "foods")
  steps = @recipe.steps.size.with_noun("step", "steps")
  reply.ok("{foods} in {steps}.", describe.trace(@recipe))
}

// ## Entering the recipe

fn Dialogue.add_ingredient(edit self, food: NewFood) -> Reply {
  proved require @mode is :entering

  @recipe.add_ingredient(food)
  reply.ok("Listed {food.quantity.unit.show_of(food.quantity.amount, food.name)}.")
}

fn Dialogue.add_step(edit self, action: Str, inputs: Inputs, outputs: [NewFood]) -> Reply {
  proved require @mode is :entering

  needs = @recipe.needs(inputs)
  @recipe.add_step(action, needs, outputs)
  @supply_step(needs)
}

// Gives the latest step its inputs, and stops to ask at the first that has run out.
fn Dialogue.supply_step(edit self, needs: [Need]) -> Reply {
  proved require can_supply_all(@recipe, needs)
  claim if succeeds {
    is_short = any need in needs {
      not at_most(need.amount, (old @recipe).foods[need.food].stock.left)
    }

    (@mode is :short(_)) == is_short and (result.status is :question) == is_short
  }

  claim if succeeds {
    every need in needs { @provides_for(need) }
  }

  step = @recipe.steps.size - 1
  @mode = :entering
  for at, need in needs {
    invariant @recipe.has_room_for(needs.size - at)
    invariant every later in at..needs.size {
      food = needs[later].food
      @recipe.can_supply(food) and @recipe.foods[food] == (old @recipe).foods[food]
    }

    if not @recipe.supply(need) {
      @mode = :short(copy needs[at..])
      return questions.about_shortage(@recipe, need)
    }
  }

  reply.ok(describe.step(@recipe, step))
}

fn Dialogue.settle_shortage(edit self, take needs: List<Need>, answer: Answer) -> Reply {
  proved require @mode == :short(needs)

  // No answer makes a new step with a stated yield settle for less than it asked for.
  claim if succeeds and (old @recipe).steps.last()?.has_stated_yield == true {
    every need in old needs { @provides_for(need) }
  }

  before = copy @recipe
  match answer {
    :more => @recipe.make_more(needs[0])
    :use_rest => needs[0].amount = shortage.amount_for_rest(@recipe, needs[0])
    :split(share) => {
      needs[0].amount = shortage.amount_for_split(@recipe, needs[0], share)
      @recipe.make_room(needs[0])
    }
    :discard | :serve | :add_to(_) => fail not_a_choice()
  }

  next = @supply_step(needs)
  proof if before.latest_has_stated_yield() { provides_for_less(self, needs[0], (old needs)[0]) }
  @with_changes(before, next)
}

// ## Finishing the recipe

fn Dialogue.finish(edit self) -> Reply {
  proved require @mode is :entering

  if @recipe.steps.is_empty() { fail refusal("Enter a STEP first.") }
  if @recipe.dish() is some(dish) { @recipe.place_rest(dish, :served) }
  @ask_about_leftovers()
}

// Asks about the next food that's unused, or goes to shot mode if there's none.
fn Dialogue.ask_about_leftovers(edit self) -> Reply {
  claim @recipe == old @recipe
  claim if is_accounted_for(@recipe) {
    @mode is :shooting and result.status is :ok
  } else {
    @mode is :unused(food) and @recipe.foods[food].stock.left.top > 0 and result.status is :question
  }

  if @recipe.first_unused() is some(food) {
    @mode = :unused(food)
    return questions.about_leftover(@recipe.foods[food], @recipe.steps.size)
  }

  @mode = :shooting
  stages = @recipe.foods.filter(food => food.source is not none).map(food => food.name)
  reply.ok("Everything is accounted for. Shot mode: SHOW the stages that you want, then PLAN.", [
    "Stages: {stages.join(", ")}",
  ])
}

fn Dialogue.settle_leftover(edit self, food: Size, answer: Answer) -> Reply {
  proved require @mode is :unused(_)

  before = copy @recipe
  match answer {
    :discard => @recipe.place_rest(food, :discarded)
    :serve => @recipe.place_rest(food, :served)
    :add_to(step) => @recipe.place_rest(food, :step(step.at))
    :more | :use_rest | :split(_) => fail not_a_choice()
  }

  next = @ask_about_leftovers()
  @with_changes(before, next)
}

fn Dialogue.reopen(edit self) -> Reply {
  @mode = :entering
  @recipe.reopen()
  reply.ok("Back in the recipe. What was served or discarded is free to use again.")
}

// Puts what an answer changed at the top of the next reply.
fn Dialogue.with_changes(self, before: Recipe, next: Reply) -> Reply {
  Reply { ..next, details: describe.changes(before, @recipe) + next.details }
}

// ## Shot mode

fn Dialogue.choose_table(edit self, number: TableNumber) -> Reply {
  @chosen = number
  @table_reply()
}

// Replaces any earlier shot of the same food on this table.
fn Dialogue.show(edit self, stage: Mention, spares: Spares, is_reused: Bool) -> Reply {
  // A singular never shows several items.
  claim if succeeds {
    any shown, taken in @tables[@chosen - 1].shots {
      @recipe.can_mean(stage.name, shown)
        and @recipe.foods[shown].fits_singular(stage, taken.amount)
    }
  }

  at = @recipe.find(stage.name)
  food = @recipe.foods[at]

  // A shot of "slices" is one slice, and a shot of "dough" is all the dough.
  amount = if stage.amount is :unstated and food.unit is :item {
    fraction.one
  } else {
    food.measure(stage)
  }

  shot = Shot { amount, spares, is_reused }

  // A cut can't be undone, so later tables couldn't tell such pieces from whole items.
  if food.unit is :item and not amount.is_whole() and (@chosen != 1 or is_reused) {
    fail refusal(
      "Part of {food.name} can be shown only on table 1, without reuse. Enter the cut as a step."
    )
  }

  if food.unit is :item and shot.needs_scraps() {
    fail refusal(
      "Cutting that much {food.name} would leave a spare in scraps. Show whole ones instead."
    )
  }

  @tables[@chosen - 1].edit_value(table => { table.shots[at] = shot })
  @table_reply()
}

fn Dialogue.drop_shot(edit self, name: Str) -> Reply {
  at = @recipe.find(name)
  if not @tables[@chosen - 1].shots.has(at) { fail refusal("There's no {name} on the table.") }
  @tables[@chosen - 1].edit_value(table => table.shots.retain((food, _) => food != at))
  @table_reply()
}

fn Dialogue.round(edit self, step: Size, size: StepSize?) -> Reply {
  if step >= @recipe.steps.size { fail refusal("There's no step {step + 1}.") }

  if size is some(part) {
    @sizes[step] = part
    reply.ok("Step {step + 1} is done in multiples of {part} x the recipe.")
  } else {
    _ = @sizes.swap_remove(step)
    reply.ok("Step {step + 1} is done in any amount.")
  }
}

fn Dialogue.table_reply(self) -> Reply {
  shots = @tables[@chosen - 1].shots
  lines = shots.map((food, shot) => describe.shot(@recipe.foods[food], shot))
  reply.ok("{shots.size.with_noun("stage", "stages")} on the table.", lines)
}

pub fn Dialogue.tables_with_shots(self) -> List<Table> {
  @tables.filter(table => not table.shots.is_empty()).map(table => table.value)
}

pub fn Dialogue.plan(self) -> Reply {
  if @mode is not :shooting {
    fail refusal("That's for shot mode. Finish the recipe with DONE first.")
  }

  tables = @tables_with_shots()
  stages = tables.sum(table => table.shots.size).with_noun("stage", "stages")
  match tables {
    [] => fail refusal("SHOW a stage first.")
    [only] => reply.ok(
      "That puts {stages} on the table together.",
      cook_sheet.for_one_table(one_table.plan(@recipe, only.shots, @sizes), @recipe.steps),
    )
    else => reply.ok(
      "That puts {stages} on {tables.size} tables.",
      cook_sheet.for_several_tables(several_tables.plan(@recipe, tables, @sizes), @recipe, tables),
    )
  }
}
