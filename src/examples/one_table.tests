// Shots on one table, and their plan.
import ../helpers { after, cooked_plan, expect_refusal, plan_for, reply_to, say }
import ../knife
import ../rational { number }
import ../samples { custard, tart, tart_with_cream }

// ## The plan

test "raw dough, a half-filled tart and a slice are on the table together" {
  expect plan_for(tart, "SHOW 1/2 dough; SHOW half-filled tart; SHOW slice, 2 spares") == """
      Shopping list
        625 g flour: 625 g to step 1
        312 1/2 g butter: 312 1/2 g to step 1
        6 x eggs: 2 1/2 to step 1, 3 to step 3, 1/2 discarded
        450 ml cream: 450 ml to step 3
      Step 1. Rub in: 2 1/2 x the recipe, so 1 1/2 extra
        Take 625 g flour, 312 1/2 g butter, 2 1/2 x eggs
        Make 2 1/2 batches of dough
        Keep 2 batches of dough for step 2
        SET ASIDE 1/2 batch of dough to photograph
      Step 2. Blind-bake: 2 x the recipe, so 1 extra
        Take 2 batches of dough
        Make 2 x shell
        Keep 2 x shell for step 4
      Step 3. Whisk: 1 1/2 x the recipe, so 1/2 extra
        Take 3 x eggs, 450 ml cream
        Make 1 1/2 batches of filling
        Keep 1 batch of filling for step 4
        Keep 1/2 batch of filling for step 5
      Step 4. Half fill: 2 x the recipe, so 1 extra
        Take 2 x shell, 1 batch of filling
        Make 2 x half-filled tart
        Keep 1 x half-filled tart for step 5
        SET ASIDE 1 x half-filled tart to photograph
      Step 5. Top up and bake: 1 x the recipe
        Take 1/2 batch of filling, 1 x half-filled tart
        Make 1 x tart
        Keep 3/8 x tart for step 6
        Discard 5/8 x tart
      Step 6. Cut: 3/8 x the recipe
        Take 3/8 x tart
        Make 3 x slices
        SET ASIDE 1 x slices to photograph
        SET ASIDE 2 x slices as spare
    OK That puts 3 stages on the table together.
    """
}

test "whole items round up only after their needs are combined" {
  expect plan_for(tart, "SHOW 1/2 dough; SHOW 1/4 filling")
    .contains("1 x eggs: 1/2 to step 1, 1/2 to step 3\n")
  expect plan_for(tart, "SHOW 7/8 tart; SHOW slice").contains("Make 1 x tart\n")
  expect plan_for(tart, "SHOW slice, 7 spares").contains("Make 1 x tart\n")
  expect plan_for(tart, "SHOW slice, 8 spares").contains("Make 2 x tart\n")
}

expect plan_for(tart, "SHOW tart; SHOW slice").contains("Make 2 x tart\n")

test "an ingredient can be shown, and steps that no shot needs are skipped" {
  sheet = plan_for(tart, "SHOW egg, 1 spare; SHOW dough")
  expect sheet.contains("3 x eggs: 1 to step 1, 1 to photograph, 1 spare\n")
  expect sheet.contains("Step 3. Whisk: skip it\n")
  expect not sheet.contains("cream")
}

test "served food is bought only if it's shown, and an ingredient gets no SET ASIDE line" {
  expect not plan_for(tart_with_cream, "SHOW tart").contains("cream")

  sheet = plan_for(tart_with_cream, "SHOW tart; SHOW lemon; SHOW 50 ml cream, 1 spare")
  expect sheet.contains("\n    100 ml cream: 50 ml to photograph, 50 ml spare\n")
  expect sheet.contains("\n    2 x lemons: 1 to step 1, 1 to photograph\n")
  expect sheet.lines().filter(line => line.contains("SET ASIDE"))
    == ["    SET ASIDE 1 x tart to photograph"]
}

test "a step's outputs come from the same batch, and the surplus is discarded" {
  sheet = reply_to(after(custard, "DONE; DISCARD; DISCARD; SHOW 1/2 custard; SHOW white"), "PLAN")
  expect sheet.contains("2 x eggs: 2 to step 1\n")
    and sheet.contains("200 ml milk: 200 ml to step 2\n")
  expect sheet.contains("Discard 1/2 x yolks\n") and sheet.contains("Discard 1 x whites\n")
}

test "a plan allows for a cooking loss that's an output of its step" {
  session = after("""
    INGREDIENT 400 g custard
    STEP Strain: custard -> 300 g smooth custard, 100 g lumps
    DONE
    SERVE
    DISCARD
    SHOW smooth custard
    """)
  expect cooked_plan(session).starts_with("  Shopping list\n    400 g custard:")
}

test "a small part of a large unit gets a decimal that the cook can weigh by" {
  session = after("""
    INGREDIENT 1 kg sugar
    INGREDIENT 1 l milk
    STEP Mix: 15 g sugar, 4 ml milk -> glaze
    DONE
    DISCARD
    DISCARD
    SHOW glaze
    """)
  expect cooked_plan(session)
    .contains("Take 3/200 kg sugar (about 0.0150), 1/250 l milk (about 0.00400)\n")
}

test "a heading's extra has a decimal if its fraction is hard to measure" {
  lines = "INGREDIENT 480 g flour\nSTEP Bake: flour -> 24 buns\nDONE\nSHOW 25 buns"
  expect plan_for(lines)
    .contains("\n  Step 1. Bake: 1 1/24 x the recipe (about 1.04), so 1/24 extra (about 0.0417)\n")

  (later, in_all) = each(
    (24, "2 1/24 x the recipe (about 2.04), so 1 1/24 extra (about 1.04)"),
    (2, "1 1/8 x the recipe, so 1/8 extra"),
  )
  expect plan_for(lines, "TABLE 2; SHOW {later} buns")
    .contains("Batches in all\n    Step 1. Bake: {in_all}\n")
}

test "a plan needs a finished recipe and a shot" {
  expect_refusal(
    after(custard),
    each("PLAN", "SHOW custard"),
    "That's for shot mode. Finish the recipe with DONE first.",
  )
  expect_refusal(after(tart), "PLAN", "SHOW a stage first.")
}

test "a plan that can't be exact is refused, and isn't rounded" {
  session = after("""
    INGREDIENT 1 l stock
    STEP Reduce: stock -> glaze
    STEP Dilute: 1/10000000000 glaze -> broth
    DONE
    DISCARD
    SHOW 1/10000000000 broth
    """)
  expect_refusal(
    session,
    "PLAN",
    "Keeping that exact would take a number of over 18 digits. Try rounder amounts.",
  )
}

// ## Choosing shots

test "shots can be replaced and dropped, and outlast an EDIT" {
  var session = after(tart, "SHOW dough; SHOW tart; SHOW slice; DROP dough; EDIT; DONE")
  expect say(edit session, "SHOW 2 tarts, 1 spare") == """
      2 x tart, 1 spare
      1 x slices, 0 spares
    OK 2 stages on the table.
    """
  expect_refusal(session, "DROP dough", "There's no dough on the table.")
  expect_refusal(
    session,
    each("SHOW tart, -1 spares", "SHOW tart, 1001 spares", "SHOW tart, dough"),
    "Ask for 0 to 1000 spares, as in SHOW slice, 2 spares.",
  )
}

test "after MORE, a share or a bare name is of the larger amount, but a batch is as it was" {
  session = after("""
    INGREDIENT 200 g flour
    STEP Bake: flour -> 1 tart
    STEP Cut: tart -> 8 slices
    STEP Crumble: tart -> crumbs
    MORE
    DONE
    DISCARD
    """)
  (typed, shown) = each(
    ("half of tart", "1 x tart"),
    ("1/2 batch of tart", "1/2 x tart"),
    ("flour", "400 g flour"),
  )
  expect reply_to(session, "SHOW {typed}") == "  {shown}, 0 spares\nOK 1 stage on the table."
}

// ## Cutting a counted food

fn in_scraps(name: Str) -> Text {
  "Cutting that much {name} would leave a spare in scraps. Show whole ones instead."
}

test "a spare can't be three loose quarters, and the earlier shot stays" {
  session =
    after("INGREDIENT 200 g flour\nSTEP Bake: flour -> 1 tart\nDONE\nSHOW 3/4 tart, 2 spares")
  expect_refusal(session, "SHOW 3/4 tart, 3 spares", in_scraps("tart"))

  sheet = cooked_plan(session)
  expect sheet.starts_with("  Shopping list\n    600 g flour:")
  expect sheet.contains("""
        SET ASIDE 3/4 x tart to photograph
        SET ASIDE 1 1/2 x tart as spare
        Discard 3/4 x tart
    """)
}

test "pieces share an item where they fit, and a mixture can be divided in any way" {
  var session = after("INGREDIENT 1 lemon\nSTEP Squeeze: lemon -> juice\nDONE")
  expect_refusal(
    session,
    each("SHOW 2/5 lemon, 4 spares", "SHOW 1 2/3 lemons, 2 spares"),
    in_scraps("lemon"),
  )
  for shot in ["2/5 lemon, 3 spares", "1/2 lemon, 3 spares", "2/3 batch of juice, 2 spares"] {
    expect say(edit session, "SHOW {shot}").contains("\nOK ")
  }

  expect cooked_plan(session).starts_with("  Shopping list\n    4 x lemon:")
}

test "a shot is accepted just when a cook could cut it from its total, rounded up" {
  session = after(tart)
  parts = each(1..=12)
  for taken in 1..=2 * parts {
    for spares in [0, 1, 2, 3, 4, 5, 6, 7, 11, 12, 1_000] {
      items = number(taken * (1 + spares), parts).ceiling()
      line = "SHOW {taken}/{parts} tart, {spares} spares"
      if items.is_below(knife.items_used(number(taken, parts), 1 + spares)) {
        expect_refusal(session, line, in_scraps("tart"))
      } else {
        expect plan_for(tart, line).contains("Make {items.over} x tart\n")
      }
    }
  }
}

test "a shot is checked for scraps however its amount is given, and however long its fraction" {
  var session = after(tart)
  most = Int.max_value()
  expect_refusal(
    session,
    "SHOW {each("3/4 of tart", "3/4 batch of tart", "{most / 3 * 2}/{most} tart")}, 1000 spares",
    in_scraps("tart"),
  )
  expect say(edit session, "SHOW {each(1, most - 1)}/{most} tart, 1000 spares").contains("\nOK ")
}
