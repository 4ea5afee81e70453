// Puts a plan into words: a shopping list, and then what the cook does at each step.
import ./describe
import ./food { Food }
import ./fraction { Fraction }
import ./measure
import ./one_table
import ./recipe { Recipe, Step }
import ./several_tables { Ledger }
import ./shot_list { Shot, Table }
import ./stock { Destination }

// ## One table

pub fn for_one_table(plan: one_table.Plan, steps: [Step]) -> List<Text> {
  var sheet = shopping_list(plan.foods)
  for step, batches in plan.batches {
    sheet.push(heading(steps, step, describe_batches(batches)))
    if batches.is_zero() { continue }

    sheet.push("  Take {describe.inputs(plan.foods, step)}")
    sheet.push("  Make {describe.outputs(plan.foods, step)}")
    for food in plan.foods {
      if food.source != step { continue }
      sheet.append(
        food.stock.portions.map(portion => instruction(food, portion.to, portion.amount))
      )
    }
  }

  sheet
}

// ## Several tables

pub fn for_several_tables(
  plan: several_tables.Plan,
  recipe: Recipe,
  tables: [Table],
) -> List<Text> {
  var bought = List<Food>()
  for at, ledger in plan.ledgers {
    if ledger is :bought(stock) { bought.push(Food { ..recipe.foods[at], stock }) }
  }

  var sheet = shopping_list(bought)
  sheet.push("Batches in all")
  for step, batches in plan.turns[tables.size - 1].so_far {
    sheet.push("  {heading(recipe.steps, step, describe_batches(batches))}")
  }

  for now, table in tables {
    sheet.push("Table {table.number}")
    sheet.append(before_photograph(recipe, table, plan.turns[now].batches))
    sheet.push("  PHOTOGRAPH table {table.number}")
    sheet.append(after_photograph(recipe.foods, table, plan.ledgers, now))
  }

  sheet
}

// A shot is set aside as soon as all of its food is there, so no step gets to cut it first.
fn before_photograph(recipe: Recipe, table: Table, batches: [Fraction]) -> List<Text> {
  var sheet = List<Text>()
  for at, food in recipe.foods {
    is_made_now = food.source is some(step) and not batches[step].is_zero()
    if not is_made_now { sheet.append(set_aside(food, table.shots.get(at))) }
  }

  for step, count in batches {
    if count.is_zero() { continue }

    sheet.push("  {heading(recipe.steps, step, describe_scale(count))}")
    sheet.push("    Take {describe.inputs(recipe.foods, step, count)}")
    sheet.push("    Make {describe.outputs(recipe.foods, step, count)}")
    for at, food in recipe.foods {
      if food.source == step { sheet.append(set_aside(food, table.shots.get(at))) }
    }
  }

  sheet
}

fn set_aside(food: Food, shot: Shot?) -> List<Text> {
  shown = shot else return []
  var sheet: List<Text> = [instruction(food, :photo, shown.amount)]
  if shown.spares > 0 { sheet.push(instruction(food, :spares, shown.for_spares())) }
  sheet
}

fn after_photograph(foods: [Food], table: Table, ledgers: [Ledger], now: Size) -> List<Text> {
  var sheet = List<Text>()
  for at, food in foods {
    if table.shots.get(at) is some(shot) and shot.is_reused {
      sheet.push("  TAKE BACK {food.show(shot.amount)}")
    }
  }

  for at, food in foods {
    :made(leftovers) = ledgers[at] else continue
    left = leftovers[now]
    if left.amount.is_zero() { continue }
    sheet.push("  {if left.is_held { "Hold" } else { "Discard" }} {food.show(left.amount)}")
  }

  sheet
}

// ## Lines that both have

fn shopping_list(foods: [Food]) -> List<Text> {
  var sheet: List<Text> = ["Shopping list"]
  for food in foods {
    if food.source is none and not food.stock.total.is_zero() {
      sheet.push("  {describe.balance(food)}")
    }
  }

  sheet
}

fn heading(steps: [Step], step: Size, how_much: Str) -> Text {
  "Step {step + 1}. {steps[step].action}: {how_much}"
}

fn describe_scale(batches: Fraction) -> Text { "{batches} x the recipe{measure.estimate(batches)}" }

fn describe_batches(batches: Fraction) -> Text {
  if batches.is_zero() { return "skip it" }

  scale = describe_scale(batches)
  if not batches.exceeds(fraction.one) { return scale }

  extra = batches.minus(fraction.one)
  "{scale}, so {extra} extra{measure.estimate(extra)}"
}

// Says what to do with a portion of a food once it's there.
fn instruction(food: Food, to: Destination, portion: Fraction) -> Text {
  amount = food.show(portion)
  match to {
    :step(step) => "  Keep {amount} for step {step + 1}"
    :photo => "  SET ASIDE {amount} to photograph"
    :spares => "  SET ASIDE {amount} as spare"
    :discarded => "  Discard {amount}"
    :served => panic("a plan serves nothing")
  }
}
