// Puts a plan into words: a shopping list, and then what the cook does at each step.
import ./describe
import ./food { Food }
import ./fraction { Fraction }
import ./measure
import ./one_table
import ./recipe { Recipe, Step }
import ./several_tables { Ledger }
import ./shot_list { Shot, Table }
import ./stock { Destination }

const indent = "  "

// The lines so far. A line is indented once for each section that it's in.
type Sheet { lines: List<Text> = [], margin: Text = "" }

fn Sheet.add(edit self, line: Str) { @lines.push(@margin + line) }

fn Sheet.begin_section(edit self, title: Str) {
  @add(title)
  @margin.add(indent)
}

fn Sheet.end_section(edit self) { @margin.truncate(@margin.size - indent.size) }

// ## One table

pub fn for_one_table(plan: one_table.Plan, steps: [Step]) -> List<Text> {
  var sheet = Sheet {}
  sheet.add_shopping_list(plan.foods)
  for step, batches in plan.batches {
    title = heading(steps, step, scale_with_extra_or_skip(batches))
    if batches.is_zero() {
      sheet.add(title)
    } else {
      // This plan's foods are scaled already.
      sheet.add_step(title, plan.foods, step, times: fraction.one, put_away(plan.foods, step))
    }
  }

  sheet.lines
}

// Says where each portion of a step's outputs goes.
fn put_away(foods: [Food], step: Size) -> List<Text> {
  var lines = List<Text>()
  for food in foods {
    if food.source != step { continue }
    for portion in food.stock.portions { lines.push(instruction(food, portion.to, portion.amount)) }
  }

  lines
}

// ## Several tables

pub fn for_several_tables(
  plan: several_tables.Plan,
  recipe: Recipe,
  tables: [Table],
) -> List<Text> {
  var bought = List<Food>()
  for at, ledger in plan.ledgers {
    if ledger is :bought(stock) { bought.push(Food { ..recipe.foods[at], stock }) }
  }

  var sheet = Sheet {}
  sheet.add_shopping_list(bought)
  sheet.begin_section("Batches in all")
  for step, batches in plan.turns[tables.size - 1].so_far {
    sheet.add(heading(recipe.steps, step, scale_with_extra_or_skip(batches)))
  }

  sheet.end_section()
  for now, table in tables {
    sheet.begin_section("Table {table.number}")
    sheet.before_photograph(recipe, table, plan.turns[now].batches)
    sheet.add("PHOTOGRAPH table {table.number}")
    sheet.after_photograph(recipe.foods, table, plan.ledgers, now)
    sheet.end_section()
  }

  sheet.lines
}

// A shot is set aside as soon as all of its food is there, so no step gets to cut it first.
fn Sheet.before_photograph(edit self, recipe: Recipe, table: Table, batches: [Fraction]) {
  for at, food in recipe.foods {
    is_made_now = food.source is some(step) and not batches[step].is_zero()
    if not is_made_now { @set_aside(food, table.shots.get(at)) }
  }

  for step, count in batches {
    if count.is_zero() { continue }

    @add_step(heading(recipe.steps, step, scale(count)), recipe.foods, step, times: count)
    for at, food in recipe.foods {
      if food.source == step { @set_aside(food, table.shots.get(at)) }
    }
  }
}

fn Sheet.set_aside(edit self, food: Food, shot: Shot?) {
  shown = shot else return
  @add(instruction(food, :photo, shown.amount))
  if shown.spares > 0 { @add(instruction(food, :spares, shown.for_spares())) }
}

fn Sheet.after_photograph(edit self, foods: [Food], table: Table, ledgers: [Ledger], now: Size) {
  for at, food in foods {
    if table.shots.get(at) is some(shot) and shot.is_reused {
      @add("TAKE BACK {food.show(shot.amount)}")
    }
  }

  for at, food in foods {
    :made(leftovers) = ledgers[at] else continue
    left = leftovers[now]
    if left.amount.is_zero() { continue }
    if left.is_held {
      @add("Hold {food.show(left.amount)}")
    } else {
      @add(instruction(food, :discarded, left.amount))
    }
  }
}

// ## Lines that both have

fn Sheet.add_shopping_list(edit self, foods: [Food]) {
  @begin_section("Shopping list")
  for food in foods {
    if food.source is none and not food.stock.total.is_zero() { @add(describe.balance(food)) }
  }

  @end_section()
}

// The step takes and makes this many times the amounts that `foods` has for it.
fn Sheet.add_step(
  edit self,
  title: Str,
  foods: [Food],
  step: Size,
  times: Fraction,
  instructions: [Text] = [],
) {
  @begin_section(title)
  @add("Take {describe.inputs(foods, step, times)}")
  @add("Make {describe.outputs(foods, step, times)}")
  for line in instructions { @add(line) }

  @end_section()
}

fn heading(steps: [Step], step: Size, how_much: Str) -> Text {
  "Step {step + 1}. {steps[step].action}: {how_much}"
}

// Writes "2 x the recipe".
fn scale(batches: Fraction) -> Text { "{batches} x the recipe{measure.estimate(batches)}" }

// Writes "2 x the recipe, so 1 extra" or "skip it", for all that a shoot does of a step.
fn scale_with_extra_or_skip(batches: Fraction) -> Text {
  if batches.is_zero() { return "skip it" }
  if not batches.exceeds(fraction.one) { return scale(batches) }

  extra = batches.minus(fraction.one)
  "{scale(batches)}, so {extra} extra{measure.estimate(extra)}"
}

// Says what to do with a portion of a food once it's there.
fn instruction(food: Food, to: Destination, portion: Fraction) -> Text {
  amount = food.show(portion)
  match to {
    :step(step) => "Keep {amount} for step {step + 1}"
    :photo => "SET ASIDE {amount} to photograph"
    :spares => "SET ASIDE {amount} as spare"
    :discarded => "Discard {amount}"
    :served => panic("a plan serves nothing")
  }
}
