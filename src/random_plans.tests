// The plans for random recipes, as the model kitchen and the model cooks follow them.
import random
import ./dialogue { Dialogue }
import ./helpers { after, cooked_plan, say }
import ./kitchen
import ./muddler { any_food, any_recipe, muddle_through, pick, round_at_random }
import ./one_table
import ./session { Session }

test "the plan for any recipe can be cooked, and wastes nothing" (seed: u64) {
  var rng = random.new(seed), session = any_recipe(edit rng)
  for _ in 0..5 {
    line = "SHOW {any_food(edit rng, session)}, {rng.below(4)} spares"
    muddle_through(edit session, edit rng, line)
  }

  expect_plan_cooks(session)
  round_at_random(edit session, edit rng)
  expect_plan_cooks(session)
}

// The model kitchen cooks table 1 by itself, and a model cook follows the plan for all the tables.
fn expect_plan_cooks(session: Session) {
  Dialogue { recipe, tables, sizes, mode, .. } = session.dialogue
  shots = tables[0].shots
  expect mode is :shooting
  planned = one_table.plan(recipe, shots, sizes)
  kitchen.expect_it_cooks(recipe, shots, planned)
  kitchen.expect_no_waste(recipe, sizes, planned)
  if not session.dialogue.tables_with_shots().is_empty() { _ = cooked_plan(session) }
  expect after(session.script).dialogue == session.dialogue
}

test "any shoot can be cooked table by table, and wastes nothing" (seed: u64) {
  var rng = random.new(seed), session = any_recipe(edit rng)
  for _ in 0..16 {
    _ = say(edit session, "TABLE {pick(edit rng, ["1", "1", "2", "3", "7", "20"])}")
    ending = pick(edit rng, ["", ", reuse", ", reuse", ", 2 spares", ", 1 spare, reuse"])
    muddle_through(edit session, edit rng, "SHOW {any_food(edit rng, session)}{ending}")
  }

  expect_plan_cooks(session)
  without_sizes = say(edit session, "PLAN")
  round_at_random(edit session, edit rng)
  expect_plan_cooks(session)

  for step in 1..=session.dialogue.recipe.steps.size {
    _ = say(edit session, "ROUND step {step} to any")
  }

  expect say(edit session, "PLAN") == without_sizes
}
