import ./cook
import ./helpers { after, cooked_plan, expect_refusal, plan_for, reply_to, say }
import ./knife
import ./rational { number }
import ./samples { butter_twice, custard, pantry, tart }

// ## History

test "UNDO takes back the latest commands, one at a time" {
  var session = after(pantry, "STEP Melt: butter -> ghee; TRACE")
  expect say(edit session, "UNDO") == "OK Took back: STEP Melt: butter -> ghee"
  expect session == after(pantry)

  for _ in 0..3 { _ = say(edit session, "UNDO") }

  expect session == Session()
  expect_refusal(session, "UNDO", "There's nothing more to undo.")
}

test "UNDO goes back twenty commands" {
  var session = after(List.filled_by(25, i => "INGREDIENT 1 g spice {i}").join("\n"))
  for _ in 0..20 { expect say(edit session, "UNDO").starts_with("OK") }

  expect_refusal(session, "UNDO", "There's nothing more to undo.")
  expect session.dialogue.recipe.foods.size == 5
}

test "SCRIPT has just the lines that still count" {
  var session = after("INGREDIENT  3 eggs\nINGREDIENT 1 lemon\nUNDO\nTRACE")
  _ = say(edit session, "INGREDIENT salt")
  expect say(edit session, "SCRIPT") == """
      INGREDIENT 3 eggs
    OK Send these lines on a new connection to pick up from here.
    """
}

test "the name that SCRIPT adds to an answer counts toward its limit" {
  var session = after(butter_twice)
  session.script = "#".repeat(max_script_size - "MORE for butter".size)
  expect_refusal(
    session,
    "MORE",
    "This session is full. Shorten its SCRIPT, and send that on a new connection.",
  )
}

// ## Shot mode

test "raw dough, a half-filled tart and a slice are on the table together" {
  expect plan_for(tart, "SHOW 1/2 dough; SHOW half-filled tart; SHOW slice, 2 spares") == """
      Shopping list
        625 g flour: 625 g to step 1
        312 1/2 g butter: 312 1/2 g to step 1
        6 x eggs: 2 1/2 to step 1, 3 to step 3, 1/2 discarded
        450 ml cream: 450 ml to step 3
      Step 1. Rub in: 2 1/2 x the recipe, so 1 1/2 extra
        Take 625 g flour, 312 1/2 g butter, 2 1/2 x eggs
        Make 2 1/2 batches of dough
        Keep 2 batches of dough for step 2
        SET ASIDE 1/2 batch of dough to photograph
      Step 2. Blind-bake: 2 x the recipe, so 1 extra
        Take 2 batches of dough
        Make 2 x shell
        Keep 2 x shell for step 4
      Step 3. Whisk: 1 1/2 x the recipe, so 1/2 extra
        Take 3 x eggs, 450 ml cream
        Make 1 1/2 batches of filling
        Keep 1 batch of filling for step 4
        Keep 1/2 batch of filling for step 5
      Step 4. Half fill: 2 x the recipe, so 1 extra
        Take 2 x shell, 1 batch of filling
        Make 2 x half-filled tart
        Keep 1 x half-filled tart for step 5
        SET ASIDE 1 x half-filled tart to photograph
      Step 5. Top up and bake: 1 x the recipe
        Take 1/2 batch of filling, 1 x half-filled tart
        Make 1 x tart
        Keep 3/8 x tart for step 6
        Discard 5/8 x tart
      Step 6. Cut: 3/8 x the recipe
        Take 3/8 x tart
        Make 3 x slices
        SET ASIDE 1 x slices to photograph
        SET ASIDE 2 x slices as spare
    OK That puts 3 stages on the table together.
    """
}

test "whole items round up only after their needs are combined" {
  expect plan_for(tart, "SHOW 1/2 dough; SHOW 1/4 filling")
    .contains("1 x eggs: 1/2 to step 1, 1/2 to step 3\n")
  expect plan_for(tart, "SHOW 7/8 tart; SHOW slice").contains("Make 1 x tart\n")
  expect plan_for(tart, "SHOW slice, 7 spares").contains("Make 1 x tart\n")
  expect plan_for(tart, "SHOW slice, 8 spares").contains("Make 2 x tart\n")
}

expect plan_for(tart, "SHOW tart; SHOW slice").contains("Make 2 x tart\n")

test "an ingredient can be shown, and steps that no shot needs are skipped" {
  sheet = plan_for(tart, "SHOW egg, 1 spare; SHOW dough")
  expect sheet.contains("3 x eggs: 1 to step 1, 1 to photograph, 1 spare\n")
  expect sheet.contains("Step 3. Whisk: skip it\n")
  expect not sheet.contains("cream")
}

test "a step's outputs come from the same batch, and the surplus is discarded" {
  sheet = reply_to(after(custard, "DONE; DISCARD; DISCARD; SHOW 1/2 custard; SHOW white"), "PLAN")
  expect sheet.contains("2 x eggs: 2 to step 1\n")
    and sheet.contains("200 ml milk: 200 ml to step 2\n")
  expect sheet.contains("Discard 1/2 x yolks\n") and sheet.contains("Discard 1 x whites\n")
}

test "a plan allows for a cooking loss that's an output of its step" {
  session = after("""
    INGREDIENT 400 g custard
    STEP Strain: custard -> 300 g smooth custard, 100 g lumps
    DONE
    SERVE
    DISCARD
    SHOW smooth custard
    """)
  expect cooked_plan(session).starts_with("  Shopping list\n    400 g custard:")
}

test "a small part of a large unit gets a decimal that the cook can weigh by" {
  session = after("""
    INGREDIENT 1 kg sugar
    INGREDIENT 1 l milk
    STEP Mix: 15 g sugar, 4 ml milk -> glaze
    DONE
    DISCARD
    DISCARD
    SHOW glaze
    """)
  expect cooked_plan(session)
    .contains("Take 3/200 kg sugar (about 0.0150), 1/250 l milk (about 0.00400)\n")
}

test "a heading's extra has a decimal if its fraction is hard to measure" {
  lines = "INGREDIENT 480 g flour\nSTEP Bake: flour -> 24 buns\nDONE\nSHOW 25 buns"
  expect plan_for(lines)
    .contains("\n  Step 1. Bake: 1 1/24 x the recipe (about 1.04), so 1/24 extra (about 0.0417)\n")

  (later, in_all) = each(
    (24, "2 1/24 x the recipe (about 2.04), so 1 1/24 extra (about 1.04)"),
    (2, "1 1/8 x the recipe, so 1/8 extra"),
  )
  expect plan_for(lines, "TABLE 2; SHOW {later} buns")
    .contains("Batches in all\n    Step 1. Bake: {in_all}\n")
}

test "shots can be replaced and dropped, and outlast an EDIT" {
  var session = after(tart, "SHOW dough; SHOW tart; SHOW slice; DROP dough; EDIT; DONE")
  expect say(edit session, "SHOW 2 tarts, 1 spare") == """
      2 x tart, 1 spare
      1 x slices, 0 spares
    OK 2 stages on the table.
    """
  expect_refusal(session, "DROP dough", "There's no dough on the table.")
  expect_refusal(
    session,
    each("SHOW tart, -1 spares", "SHOW tart, 1001 spares", "SHOW tart, dough"),
    "Ask for 0 to 1000 spares, as in SHOW slice, 2 spares.",
  )
}

fn in_scraps(name: Str) -> Text {
  "Cutting that much {name} would leave a spare in scraps. Show whole ones instead."
}

test "a spare can't be three loose quarters, and the earlier shot stays" {
  session =
    after("INGREDIENT 200 g flour\nSTEP Bake: flour -> 1 tart\nDONE\nSHOW 3/4 tart, 2 spares")
  expect_refusal(session, "SHOW 3/4 tart, 3 spares", in_scraps("tart"))

  sheet = cooked_plan(session)
  expect sheet.starts_with("  Shopping list\n    600 g flour:")
  expect sheet.contains("""
        SET ASIDE 3/4 x tart to photograph
        SET ASIDE 1 1/2 x tart as spare
        Discard 3/4 x tart
    """)
}

test "pieces share an item where they fit, and a mixture can be divided in any way" {
  var session = after("INGREDIENT 1 lemon\nSTEP Squeeze: lemon -> juice\nDONE")
  expect_refusal(
    session,
    each("SHOW 2/5 lemon, 4 spares", "SHOW 1 2/3 lemons, 2 spares"),
    in_scraps("lemon"),
  )
  for shot in ["2/5 lemon, 3 spares", "1/2 lemon, 3 spares", "2/3 batch of juice, 2 spares"] {
    expect say(edit session, "SHOW {shot}").contains("\nOK ")
  }

  expect cooked_plan(session).starts_with("  Shopping list\n    4 x lemon:")
}

test "a shot is accepted just when a cook could cut it from its total, rounded up" {
  session = after(tart)
  parts = each(1..=12)
  for taken in 1..=2 * parts {
    for spares in [0, 1, 2, 3, 4, 5, 6, 7, 11, 12, 1_000] {
      items = number(taken * (1 + spares), parts).ceiling()
      line = "SHOW {taken}/{parts} tart, {spares} spares"
      if items.is_below(knife.items_used(number(taken, parts), 1 + spares)) {
        expect_refusal(session, line, in_scraps("tart"))
      } else {
        expect plan_for(tart, line).contains("Make {items.over} x tart\n")
      }
    }
  }
}

test "a shot is checked for scraps however its amount is given, and however long its fraction" {
  var session = after(tart)
  most = Int.max_value()
  expect_refusal(
    session,
    "SHOW {each("3/4 of tart", "3/4 batch of tart", "{most / 3 * 2}/{most} tart")}, 1000 spares",
    in_scraps("tart"),
  )
  expect say(edit session, "SHOW {each(1, most - 1)}/{most} tart, 1000 spares").contains("\nOK ")
}

test "a plan needs a finished recipe and a shot" {
  expect_refusal(
    after(custard),
    each("PLAN", "SHOW custard"),
    "That's for shot mode. Finish the recipe with DONE first.",
  )
  expect_refusal(after(tart), "PLAN", "SHOW a stage first.")
}

test "a plan that can't be exact is refused, and isn't rounded" {
  session = after("""
    INGREDIENT 1 l stock
    STEP Reduce: stock -> glaze
    STEP Dilute: 1/10000000000 glaze -> broth
    DONE
    DISCARD
    SHOW 1/10000000000 broth
    """)
  expect_refusal(
    session,
    "PLAN",
    "Keeping that exact would take a number of over 18 digits. Try rounder amounts.",
  )
}

// ## Tables

const sliced_tart = """
  INGREDIENT 200 g flour
  INGREDIENT 1 egg
  STEP Mix: flour, egg -> dough
  STEP Bake: dough -> 1 tart
  STEP Cut: tart -> 8 slices
  DONE
  """

// Returns a table's lines from a plan, without their indents, and separated by semicolons.
fn at_table(sheet: Str, number: Int) -> Text {
  lines = (sheet.cut_text("\n  Table {number}\n").1 else panic("no table {number}")).lines()
  lines[..lines.find_where(line => not line.starts_with("    ")) else lines.size]
    .map(line => line.trim())
    .join("; ")
}

test "TABLE lists a table's shots, and SHOW and DROP act on that table" {
  var session = after(sliced_tart, "SHOW dough")
  expect say(edit session, "table 20") == "OK 0 stages on the table."
  expect_refusal(session, "DROP dough", "There's no dough on the table.")
  expect say(edit session, "SHOW 2 dough")
    == "  2 batches of dough, 0 spares\nOK 1 stage on the table."
  expect say(edit session, "DROP dough") == "OK 0 stages on the table."
  expect say(edit session, "TABLE 1") == "  1 batch of dough, 0 spares\nOK 1 stage on the table."
}

test "TABLE takes a number from 1 to 20, in shot mode" {
  expect_refusal(
    after(sliced_tart),
    each("TABLE", "TABLE 0", "TABLE 21", "TABLE -1", "TABLE 1.5", "TABLE 1 2", "TABLE two"),
    "Give a table's number, from 1 to 20, as in TABLE 2.",
  )
  expect_refusal(
    after(sliced_tart, "TABLE 3; EDIT"),
    "TABLE 1",
    "That's for shot mode. Finish the recipe with DONE first.",
  )
}

test "tables share an egg, and skip the steps that none of them needs" {
  expect plan_for(sliced_tart, "SHOW 1/2 dough; TABLE 2; SHOW 1/2 dough") == """
      Shopping list
        200 g flour: 200 g to step 1
        1 x egg: 1 to step 1
      Batches in all
        Step 1. Mix: 1 x the recipe
        Step 2. Bake: skip it
        Step 3. Cut: skip it
      Table 1
        Step 1. Mix: 1/2 x the recipe
          Take 100 g flour, 1/2 x egg
          Make 1/2 batch of dough
        SET ASIDE 1/2 batch of dough to photograph
        PHOTOGRAPH table 1
      Table 2
        Step 1. Mix: 1/2 x the recipe
          Take 100 g flour, 1/2 x egg
          Make 1/2 batch of dough
        SET ASIDE 1/2 batch of dough to photograph
        PHOTOGRAPH table 2
    OK That puts 2 stages on 2 tables.
    """
}

test "each stage has a batch of its own if nothing comes back" {
  sheet = plan_for(sliced_tart, "SHOW dough; TABLE 2; SHOW tart; TABLE 3; SHOW slice, 1 spare")
  expect sheet.contains("600 g flour: 600 g to step 1\n    3 x egg: 3 to step 1\n")
  expect sheet.contains("Batches in all\n    Step 1. Mix: 3 x the recipe, so 2 extra\n")
}

test "tables are photographed in number order, and share a tart" {
  sheet = plan_for(sliced_tart, "TABLE 5; SHOW 2 slices; TABLE 2; SHOW slice")
  expect sheet.lines().filter(line => line.starts_with("  Table")) == ["  Table 2", "  Table 5"]
  expect at_table(sheet, 2).contains("Make 1 x tart;")
  expect at_table(sheet, 2).ends_with("PHOTOGRAPH table 2; Hold 7/8 x tart")
  expect at_table(sheet, 5).starts_with("Step 3. Cut: 1/4 x the recipe;")
  expect at_table(sheet, 5).ends_with("PHOTOGRAPH table 5; Discard 5/8 x tart")
}

fn cut_too_late(name: Str) -> Text {
  "Part of {name} can be shown only on table 1, without reuse. Enter the cut as a step."
}

test "only table 1 can show part of a counted food" {
  session = after(sliced_tart, "SHOW 1/2 tart; TABLE 2")
  expect_refusal(session, "DROP tart", "There's no tart on the table.")
  expect_refusal(
    session,
    each("SHOW 1 1/2 tarts", "SHOW half of tart, 1 spare", "SHOW 3/4 tart, 3 spares"),
    cut_too_late("tart"),
  )

  sheet = plan_for(sliced_tart, "SHOW 1/2 tart; TABLE 2; SHOW tart")
  expect at_table(sheet, 1).contains("Make 1 x tart;")
  expect at_table(sheet, 1).ends_with("Hold 1/2 x tart")
  expect at_table(sheet, 2).contains("Make 1 x tart;")
  expect at_table(sheet, 2).ends_with("Discard 1/2 x tart")
}

test "scraps from table 1 go to a later step, and never to a later shot" {
  sheet = plan_for(sliced_tart, "SHOW 3/4 tart, 2 spares; TABLE 2; SHOW tart; SHOW 6 slices")
  expect at_table(sheet, 1).ends_with("Hold 3/4 x tart")
  expect at_table(sheet, 2).contains("Make 1 x tart; SET ASIDE 1 x tart to photograph; Step 3.")
  expect at_table(sheet, 2).ends_with("PHOTOGRAPH table 2")
}

test "a by-product is discarded each time that it's made" {
  sheet = plan_for(custard, "DONE; DISCARD; DISCARD; SHOW 2 yolks; TABLE 2; SHOW 1/2 custard")
  expect at_table(sheet, 1).ends_with("PHOTOGRAPH table 1; Discard 2 x whites")
  expect at_table(sheet, 2).ends_with("Discard 1/2 x yolks; Discard 2 x whites")
}

// ## Food that comes back

test "the dough is photographed, then baked, and the tart is photographed, then cut" {
  expect plan_for(
    sliced_tart,
    "SHOW dough, reuse; TABLE 2; SHOW tart, reuse; TABLE 3; SHOW slice, 1 spare",
  ) == """
      Shopping list
        200 g flour: 200 g to step 1
        1 x egg: 1 to step 1
      Batches in all
        Step 1. Mix: 1 x the recipe
        Step 2. Bake: 1 x the recipe
        Step 3. Cut: 1/4 x the recipe
      Table 1
        Step 1. Mix: 1 x the recipe
          Take 200 g flour, 1 x egg
          Make 1 batch of dough
        SET ASIDE 1 batch of dough to photograph
        PHOTOGRAPH table 1
        TAKE BACK 1 batch of dough
        Hold 1 batch of dough
      Table 2
        Step 2. Bake: 1 x the recipe
          Take 1 batch of dough
          Make 1 x tart
        SET ASIDE 1 x tart to photograph
        PHOTOGRAPH table 2
        TAKE BACK 1 x tart
        Hold 1 x tart
      Table 3
        Step 3. Cut: 1/4 x the recipe
          Take 1/4 x tart
          Make 2 x slices
        SET ASIDE 1 x slices to photograph
        SET ASIDE 1 x slices as spare
        PHOTOGRAPH table 3
        Discard 3/4 x tart
    OK That puts 3 stages on 3 tables.
    """
}

test "a later stage can't come back as an earlier one" {
  sheet = plan_for(
    sliced_tart,
    "SHOW slice, reuse; TABLE 2; SHOW tart, reuse; TABLE 3; SHOW dough, reuse",
  )
  expect sheet.contains("600 g flour: 600 g to step 1\n    3 x egg: 3 to step 1\n")
  expect sheet.contains("Batches in all\n    Step 1. Mix: 3 x the recipe, so 2 extra\n")
  expect at_table(sheet, 1).ends_with("; Hold 7/8 x tart; Discard 1 x slices")
  expect at_table(sheet, 2).contains("Make 1 x tart;")
  expect at_table(sheet, 2).ends_with("TAKE BACK 1 x tart; Discard 1 7/8 x tart")
  expect at_table(sheet, 3).ends_with("TAKE BACK 1 batch of dough; Discard 1 batch of dough")
}

// Returns the headings of the steps that run for a table.
fn steps_at(sheet: Str, number: Int) -> List<Text> {
  at_table(sheet, number).split_text("; ").filter_map(line => line.strip_prefix("Step ")?.trim())
}

test "a spare never comes back" {
  sheet = plan_for(sliced_tart, "SHOW dough, 1 spare, reuse; TABLE 2; SHOW 2 tarts")
  expect sheet.contains("600 g flour: 600 g to step 1\n")
  expect steps_at(sheet, 1) == ["1. Mix: 2 x the recipe"]
  expect at_table(sheet, 1).ends_with("; Hold 1 batch of dough")
  expect steps_at(sheet, 2) == ["1. Mix: 1 x the recipe", "2. Bake: 2 x the recipe"]
}

test "stages on one table have their own food, even if it all comes back" {
  sheet = plan_for(sliced_tart, "SHOW dough, reuse; SHOW tart, reuse; TABLE 2; SHOW 2 tarts")
  expect sheet.contains("400 g flour: 400 g to step 1\n")
  expect steps_at(sheet, 1) == ["1. Mix: 2 x the recipe", "2. Bake: 1 x the recipe"]
  expect steps_at(sheet, 2) == ["2. Bake: 1 x the recipe"]
}

test "an ingredient that comes back is listed where it ends up" {
  sheet = plan_for(sliced_tart, "SHOW 3 eggs, reuse; SHOW flour, REUSE; TABLE 2; SHOW 1/2 dough")
  expect sheet.contains("200 g flour: 100 g to step 1, 100 g discarded\n")
  expect sheet.contains("3 x egg: 1/2 to step 1, 2 1/2 discarded\n")
  expect sheet.contains("""
      Table 1
        SET ASIDE 200 g flour to photograph
        SET ASIDE 3 x egg to photograph
        PHOTOGRAPH table 1
        TAKE BACK 200 g flour
        TAKE BACK 3 x egg
      Table 2
    """)
}

test "reuse comes last, is listed, and isn't for part of a counted food" {
  var session = after(sliced_tart, "SHOW dough, reuse")
  expect say(edit session, "SHOW tart,2 spares,Reuse") == """
      1 batch of dough, 0 spares, reuse
      1 x tart, 2 spares, reuse
    OK 2 stages on the table.
    """
  expect_refusal(
    session,
    each("SHOW dough, reuse, 1 spare", "SHOW dough, reuse, reuse", "SHOW dough, reuse,"),
    "Say reuse once, at the end, as in SHOW dough, 1 spare, reuse.",
  )
  expect_refusal(session, "SHOW 1/2 tart, reuse", cut_too_late("tart"))
  expect say(edit session, "SHOW dough").starts_with("  1 batch of dough, 0 spares\n")
}

test "HELP covers tables and reuse" {
  help = reply_to(Session(), "HELP")
  expect help.contains("  TABLE 2  ") and help.contains("from 1 to 20")
  expect help.contains("  SHOW dough, reuse  ")
}

test "a food can be called reuse" {
  var session = after("INGREDIENT 1 egg\nSTEP Fry: egg -> reuse\nDONE")
  expect say(edit session, "SHOW reuse").starts_with("  1 batch of reuse, 0 spares\n")
  expect say(edit session, "SHOW reuse, reuse").starts_with("  1 batch of reuse, 0 spares, reuse\n")
}

test "tables outlast an EDIT, and are undone and scripted, and a lone one ignores reuse" {
  var session =
    after(sliced_tart, "TABLE 3; SHOW dough, reuse; EDIT; DONE; TABLE 4; UNDO; SHOW tart")
  expect session.dialogue.tables_with_shots().map(table => table.number) == [3]
  expect say(edit session, "PLAN") == plan_for(sliced_tart, "SHOW dough; SHOW tart")
  expect say(edit session, "PLAN").starts_with("  Shopping list\n    400 g flour:")

  for line in ["TABLE 4", "SHOW 2 tarts"] { _ = say(edit session, line) }
  expect say(edit session, "PLAN").starts_with("  Shopping list\n    600 g flour:")

  var resumed = after(say(edit session, "SCRIPT").cut_text("\nOK ").0)
  expect say(edit resumed, "PLAN") == say(edit session, "PLAN")
  expect resumed.dialogue.chosen == 4
}

// ## Steps with a size

const buns = """
  INGREDIENT 480 g flour
  INGREDIENT 6 g yeast
  INGREDIENT 2 eggs
  STEP Knead: flour, yeast, eggs -> dough
  STEP Prove: dough -> risen dough
  STEP Bake: risen dough -> 12 buns
  DONE
  """

const bun_from_half_a_dough = "SHOW bun, 1 spare; ROUND step 1 to 1/2"

// Returns what a plan of one table buys first, how much it does of each step and what it discards.
fn outline(sheet: Str) -> Text {
  var parts: List<Text> = [sheet.lines()[1].cut(':').0.trim()]
  for line in sheet.lines() {
    if line.starts_with("  Step ") { parts.push(cook.cut_at(line, ": ").1) }
    if line.starts_with("    Discard ") { parts.push(line.trim()) }
  }

  parts.join("; ").replace(" x the recipe", "")
}

test "one bun and a spare come from half a dough" {
  expect plan_for(buns, bun_from_half_a_dough) == """
      Shopping list
        240 g flour: 240 g to step 1
        3 g yeast: 3 g to step 1
        1 x eggs: 1 to step 1
      Step 1. Knead: 1/2 x the recipe
        Take 240 g flour, 3 g yeast, 1 x eggs
        Make 1/2 batch of dough
        Keep 1/6 batch of dough for step 2
        Discard 1/3 batch of dough
      Step 2. Prove: 1/6 x the recipe
        Take 1/6 batch of dough
        Make 1/6 batch of risen dough
        Keep 1/6 batch of risen dough for step 3
      Step 3. Bake: 1/6 x the recipe
        Take 1/6 batch of risen dough
        Make 2 x buns
        SET ASIDE 1 x buns to photograph
        SET ASIDE 1 x buns as spare
    OK That puts 1 stage on the table together.
    """
}

test "earlier steps grow to feed a step with a size, which is skipped if nothing needs it" {
  lines = "SHOW bun, 1 spare; ROUND step 2 to 1"
  expect outline(plan_for(buns, lines))
    == "480 g flour; 1; 1; Discard 5/6 batch of risen dough; 1/6"
  expect outline(plan_for(buns, "{lines}; SHOW 1/4 dough; DROP bun"))
    == "120 g flour; 1/4; skip it; skip it"
}

test "each step is rounded to its own size, after the steps that it feeds" {
  sizes = "ROUND step 1 to 0.5; round STEP 2 TO 1/3"
  expect outline(plan_for(buns, "{sizes}; SHOW 4 buns"))
    == "240 g flour; 1/2; Discard 1/6 batch of dough; 1/3; 1/3"
  expect outline(plan_for(buns, "{sizes}; SHOW 5 buns"))
    == "480 g flour; 1; Discard 1/3 batch of dough; 2/3; Discard 1/4 batch of risen dough; 5/12"
}

test "a step with a size can be done more than once over" {
  sheet = plan_for(buns, "ROUND step 1 to 1/2; SHOW 13 buns")
  expect sheet.contains("720 g flour: 720 g to step 1\n")
    and sheet.contains("3 x eggs: 3 to step 1\n")
  expect sheet.contains("Step 1. Knead: 1 1/2 x the recipe, so 1/2 extra\n")
  expect sheet.contains("Discard 5/12 batch of dough\n")
}

test "a size can be replaced, removed and brought back by UNDO" {
  var session = after(buns, "{bun_from_half_a_dough}; ROUND step 1 to 1/4")
  in_quarters = say(edit session, "PLAN")
  expect outline(in_quarters).starts_with("120 g flour;")

  expect say(edit session, "ROUND step 1 to {each("any", "ANY")}")
    == "OK Step 1 is done in any amount."
  expect outline(say(edit session, "PLAN")).starts_with("80 g flour;")
  expect say(edit session, "PLAN") == plan_for(buns, "SHOW bun, 1 spare")

  _ = say(edit session, "UNDO")
  expect say(edit session, "PLAN") == in_quarters
  expect say(edit session, "ROUND step 3 to any") == "OK Step 3 is done in any amount."
  expect say(edit session, "PLAN") == in_quarters
}

test "a size is written like any other number" {
  (typed, size) =
    each(("1", "1"), ("1.0", "1"), ("0.5", "1/2"), ("½", "1/2"), ("2/6", "1/3"), ("0.25", "1/4"))
  expect reply_to(after(buns), "ROUND step 2 to {typed}")
    == "OK Step 2 is done in multiples of {size} x the recipe."
}

test "ROUND takes one of the recipe's steps and one of four sizes, in shot mode" {
  session = after(buns, bun_from_half_a_dough)
  for line in ["ROUND", "ROUND step 1", "ROUND step 1 to", "ROUND 1 to 1", "ROUND step 1 1/2"] {
    expect_refusal(session, line, "Give a step and its size, as in ROUND step 1 to 1/2.")
  }

  for step in ["0", "-1", "1.5", "1 2", "knead"] {
    expect_refusal(
      session,
      "ROUND step {step} to 1",
      "Give a step's number, as in ROUND step 1 to 1/2.",
    )
  }

  for size in ["0", "2", "2/3", "1/5", "0.33", "1 1/2", "-1", "1/0", "1/2 batch", "any amount"] {
    expect_refusal(
      session,
      "ROUND step 1 to {size}",
      "A step's size is 1, 1/2, 1/3 or 1/4, or else any.",
    )
  }

  for size in ["1", "any"] {
    expect_refusal(session, "ROUND step 4 to {size}", "There's no step 4.")
    expect_refusal(
      after(buns, "EDIT"),
      "ROUND step 1 to {size}",
      "That's for shot mode. Finish the recipe with DONE first.",
    )
  }
}

test "a size leaves TRACE alone, outlasts an EDIT and is scripted" {
  var session = after(buns, bun_from_half_a_dough)
  sheet = say(edit session, "PLAN")
  expect say(edit session, "TRACE") == reply_to(after(buns), "TRACE")

  for line in ["EDIT", "DONE"] { _ = say(edit session, line) }
  expect say(edit session, "PLAN") == sheet
  expect reply_to(after(say(edit session, "SCRIPT").cut_text("\nOK ").0), "PLAN") == sheet
}

test "MORE ignores a size, which is then a part of the larger step" {
  lines = "EDIT; STEP Shape: 1/4 dough -> 1 roll"
  var session = after(buns, "ROUND step 1 to 1/2; {lines}")
  expect say(edit session, "MORE") == reply_to(after(buns, lines), "MORE")
  expect say(edit session, "TRACE").starts_with("  600 g flour:")

  for line in ["DONE", "DISCARD", "DISCARD", "SHOW roll"] { _ = say(edit session, line) }
  expect outline(say(edit session, "PLAN"))
    == "300 g flour; 1/2; Discard 3/8 batch of dough; skip it; skip it; 1"
}

test "each table does a step in multiples of its size, and holds the surplus for the next" {
  sheet = plan_for(buns, "SHOW 1/4 dough; TABLE 2; ROUND step 1 to 1/2; SHOW 6 buns")
  expect sheet.starts_with("  Shopping list\n    480 g flour:")
  expect steps_at(sheet, 1) == ["1. Knead: 1/2 x the recipe"]
  expect at_table(sheet, 1).ends_with("PHOTOGRAPH table 1; Hold 1/4 batch of dough")
  expect steps_at(sheet, 2)
    == ["1. Knead: 1/2 x the recipe", "2. Prove: 1/2 x the recipe", "3. Bake: 1/2 x the recipe"]
  expect at_table(sheet, 2).ends_with("PHOTOGRAPH table 2; Discard 1/4 batch of dough")
}

test "a size never has the cook bake part of a bun" {
  lines = "INGREDIENT 600 g dough\nSTEP Bake: dough -> 6 buns\nDONE\nROUND step 1 to 1/4"
  expect outline(plan_for(lines, "SHOW bun")) == "300 g dough; 1/2; Discard 2 x buns"
  expect outline(plan_for(lines, "SHOW 4 buns")) == "600 g dough; 1; Discard 2 x buns"
}

test "HELP covers ROUND" {
  help = reply_to(Session(), "HELP")
  expect help.contains("  ROUND step 1 to 1/2  ") and help.contains("  ROUND step 1 to any  ")
}
