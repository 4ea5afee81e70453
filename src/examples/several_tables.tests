// Shots on several tables, and their plan.
import ../helpers { after, expect_refusal, plan_for, reply_to, say }
import ../samples { buns, custard, tart_with_cream }
import ../session { Session }

// ## Tables

const sliced_tart = """
  INGREDIENT 200 g flour
  INGREDIENT 1 egg
  STEP Mix: flour, egg -> dough
  STEP Bake: dough -> 1 tart
  STEP Cut: tart -> 8 slices
  DONE
  """

// Returns a table's lines from a plan, without their indents, and separated by semicolons.
fn at_table(sheet: Str, number: Int) -> Text {
  lines = (sheet.cut_text("\n  Table {number}\n").1 else panic("no table {number}")).lines()
  lines[..lines.find_where(line => not line.starts_with("    ")) else lines.size]
    .map(line => line.trim())
    .join("; ")
}

test "TABLE lists a table's shots, and SHOW and DROP act on that table" {
  var session = after(sliced_tart, "SHOW dough")
  expect say(edit session, "table 20") == "OK 0 stages on the table."
  expect_refusal(session, "DROP dough", "There's no dough on the table.")
  expect say(edit session, "SHOW 2 dough")
    == "  2 batches of dough, 0 spares\nOK 1 stage on the table."
  expect say(edit session, "DROP dough") == "OK 0 stages on the table."
  expect say(edit session, "TABLE 1") == "  1 batch of dough, 0 spares\nOK 1 stage on the table."
}

test "TABLE takes a number from 1 to 20, in shot mode" {
  expect_refusal(
    after(sliced_tart),
    each("TABLE", "TABLE 0", "TABLE 21", "TABLE -1", "TABLE 1.5", "TABLE 1 2", "TABLE two"),
    "Give a table's number, from 1 to 20, as in TABLE 2.",
  )
  expect_refusal(
    after(sliced_tart, "TABLE 3; EDIT"),
    "TABLE 1",
    "That's for shot mode. Finish the recipe with DONE first.",
  )
}

test "tables share an egg, and skip the steps that none of them needs" {
  expect plan_for(sliced_tart, "SHOW 1/2 dough; TABLE 2; SHOW 1/2 dough") == """
      Shopping list
        200 g flour: 200 g to step 1
        1 x egg: 1 to step 1
      Batches in all
        Step 1. Mix: 1 x the recipe
        Step 2. Bake: skip it
        Step 3. Cut: skip it
      Table 1
        Step 1. Mix: 1/2 x the recipe
          Take 100 g flour, 1/2 x egg
          Make 1/2 batch of dough
        SET ASIDE 1/2 batch of dough to photograph
        PHOTOGRAPH table 1
      Table 2
        Step 1. Mix: 1/2 x the recipe
          Take 100 g flour, 1/2 x egg
          Make 1/2 batch of dough
        SET ASIDE 1/2 batch of dough to photograph
        PHOTOGRAPH table 2
    OK That puts 2 stages on 2 tables.
    """
}

test "each stage has a batch of its own if nothing comes back" {
  sheet = plan_for(sliced_tart, "SHOW dough; TABLE 2; SHOW tart; TABLE 3; SHOW slice, 1 spare")
  expect sheet.contains("600 g flour: 600 g to step 1\n    3 x egg: 3 to step 1\n")
  expect sheet.contains("Batches in all\n    Step 1. Mix: 3 x the recipe, so 2 extra\n")
}

test "tables are photographed in number order, and share a tart" {
  sheet = plan_for(sliced_tart, "TABLE 5; SHOW 2 slices; TABLE 2; SHOW slice")
  expect sheet.lines().filter(line => line.starts_with("  Table")) == ["  Table 2", "  Table 5"]
  expect at_table(sheet, 2).contains("Make 1 x tart;")
  expect at_table(sheet, 2).ends_with("PHOTOGRAPH table 2; Hold 7/8 x tart")
  expect at_table(sheet, 5).starts_with("Step 3. Cut: 1/4 x the recipe;")
  expect at_table(sheet, 5).ends_with("PHOTOGRAPH table 5; Discard 5/8 x tart")
}

fn cut_too_late(name: Str) -> Text {
  "Part of {name} can be shown only on table 1, without reuse. Enter the cut as a step."
}

test "only table 1 can show part of a counted food" {
  session = after(sliced_tart, "SHOW 1/2 tart; TABLE 2")
  expect_refusal(session, "DROP tart", "There's no tart on the table.")
  expect_refusal(
    session,
    each("SHOW 1 1/2 tarts", "SHOW half of tart, 1 spare", "SHOW 3/4 tart, 3 spares"),
    cut_too_late("tart"),
  )

  sheet = plan_for(sliced_tart, "SHOW 1/2 tart; TABLE 2; SHOW tart")
  expect at_table(sheet, 1).contains("Make 1 x tart;")
  expect at_table(sheet, 1).ends_with("Hold 1/2 x tart")
  expect at_table(sheet, 2).contains("Make 1 x tart;")
  expect at_table(sheet, 2).ends_with("Discard 1/2 x tart")
}

test "scraps from table 1 go to a later step, and never to a later shot" {
  sheet = plan_for(sliced_tart, "SHOW 3/4 tart, 2 spares; TABLE 2; SHOW tart; SHOW 6 slices")
  expect at_table(sheet, 1).ends_with("Hold 3/4 x tart")
  expect at_table(sheet, 2).contains("Make 1 x tart; SET ASIDE 1 x tart to photograph; Step 3.")
  expect at_table(sheet, 2).ends_with("PHOTOGRAPH table 2")
}

test "a by-product is discarded each time that it's made" {
  sheet = plan_for(custard, "DONE; DISCARD; DISCARD; SHOW 2 yolks; TABLE 2; SHOW 1/2 custard")
  expect at_table(sheet, 1).ends_with("PHOTOGRAPH table 1; Discard 2 x whites")
  expect at_table(sheet, 2).ends_with("Discard 1/2 x yolks; Discard 2 x whites")
}

const with_ingredients_shown =
  "SHOW tart; SHOW lemon; SHOW 50 ml cream, 1 spare; TABLE 2; SHOW tart"

test "an ingredient's shot is set aside ahead of its table's steps" {
  sheet = plan_for(tart_with_cream, with_ingredients_shown)
  expect sheet.lines()[1..4].map(line => line.cut(':').0.trim())
    == ["400 g flour", "100 ml cream", "3 x lemons"]
  expect sheet.contains("""
      Table 1
        SET ASIDE 50 ml cream to photograph
        SET ASIDE 50 ml cream as spare
        SET ASIDE 1 x lemons to photograph
        Step 1.
    """)
}

test "DROP takes off a whole shot, whatever amount it names" {
  var session = after(tart_with_cream, "{with_ingredients_shown}; TABLE 1")
  expect say(edit session, "DROP 1/2 of lemon")
    == "  1 x tart, 0 spares\n  50 ml cream, 1 spare\nOK 2 stages on the table."
  expect say(edit session, "DROP 1 ml cream") == "  1 x tart, 0 spares\nOK 1 stage on the table."
}

// ## Food that comes back

test "the dough is photographed, then baked, and the tart is photographed, then cut" {
  expect plan_for(
    sliced_tart,
    "SHOW dough, reuse; TABLE 2; SHOW tart, reuse; TABLE 3; SHOW slice, 1 spare",
  ) == """
      Shopping list
        200 g flour: 200 g to step 1
        1 x egg: 1 to step 1
      Batches in all
        Step 1. Mix: 1 x the recipe
        Step 2. Bake: 1 x the recipe
        Step 3. Cut: 1/4 x the recipe
      Table 1
        Step 1. Mix: 1 x the recipe
          Take 200 g flour, 1 x egg
          Make 1 batch of dough
        SET ASIDE 1 batch of dough to photograph
        PHOTOGRAPH table 1
        TAKE BACK 1 batch of dough
        Hold 1 batch of dough
      Table 2
        Step 2. Bake: 1 x the recipe
          Take 1 batch of dough
          Make 1 x tart
        SET ASIDE 1 x tart to photograph
        PHOTOGRAPH table 2
        TAKE BACK 1 x tart
        Hold 1 x tart
      Table 3
        Step 3. Cut: 1/4 x the recipe
          Take 1/4 x tart
          Make 2 x slices
        SET ASIDE 1 x slices to photograph
        SET ASIDE 1 x slices as spare
        PHOTOGRAPH table 3
        Discard 3/4 x tart
    OK That puts 3 stages on 3 tables.
    """
}

test "a later stage can't come back as an earlier one" {
  sheet = plan_for(
    sliced_tart,
    "SHOW slice, reuse; TABLE 2; SHOW tart, reuse; TABLE 3; SHOW dough, reuse",
  )
  expect sheet.contains("600 g flour: 600 g to step 1\n    3 x egg: 3 to step 1\n")
  expect sheet.contains("Batches in all\n    Step 1. Mix: 3 x the recipe, so 2 extra\n")
  expect at_table(sheet, 1).ends_with("; Hold 7/8 x tart; Discard 1 x slices")
  expect at_table(sheet, 2).contains("Make 1 x tart;")
  expect at_table(sheet, 2).ends_with("TAKE BACK 1 x tart; Discard 1 7/8 x tart")
  expect at_table(sheet, 3).ends_with("TAKE BACK 1 batch of dough; Discard 1 batch of dough")
}

// Returns the headings of the steps that run for a table.
fn steps_at(sheet: Str, number: Int) -> List<Text> {
  at_table(sheet, number).split_text("; ").filter_map(line => line.strip_prefix("Step ")?.trim())
}

test "a spare never comes back" {
  sheet = plan_for(sliced_tart, "SHOW dough, 1 spare, reuse; TABLE 2; SHOW 2 tarts")
  expect sheet.contains("600 g flour: 600 g to step 1\n")
  expect steps_at(sheet, 1) == ["1. Mix: 2 x the recipe"]
  expect at_table(sheet, 1).ends_with("; Hold 1 batch of dough")
  expect steps_at(sheet, 2) == ["1. Mix: 1 x the recipe", "2. Bake: 2 x the recipe"]
}

test "stages on one table have their own food, even if it all comes back" {
  sheet = plan_for(sliced_tart, "SHOW dough, reuse; SHOW tart, reuse; TABLE 2; SHOW 2 tarts")
  expect sheet.contains("400 g flour: 400 g to step 1\n")
  expect steps_at(sheet, 1) == ["1. Mix: 2 x the recipe", "2. Bake: 1 x the recipe"]
  expect steps_at(sheet, 2) == ["2. Bake: 1 x the recipe"]
}

test "an ingredient that comes back is listed where it ends up" {
  sheet = plan_for(sliced_tart, "SHOW 3 eggs, reuse; SHOW flour, REUSE; TABLE 2; SHOW 1/2 dough")
  expect sheet.contains("200 g flour: 100 g to step 1, 100 g discarded\n")
  expect sheet.contains("3 x egg: 1/2 to step 1, 2 1/2 discarded\n")
  expect sheet.contains("""
      Table 1
        SET ASIDE 200 g flour to photograph
        SET ASIDE 3 x egg to photograph
        PHOTOGRAPH table 1
        TAKE BACK 200 g flour
        TAKE BACK 3 x egg
      Table 2
    """)
}

test "reuse comes last, is listed, and isn't for part of a counted food" {
  var session = after(sliced_tart, "SHOW dough, reuse")
  expect say(edit session, "SHOW tart,2 spares,Reuse") == """
      1 batch of dough, 0 spares, reuse
      1 x tart, 2 spares, reuse
    OK 2 stages on the table.
    """
  expect_refusal(
    session,
    each("SHOW dough, reuse, 1 spare", "SHOW dough, reuse, reuse", "SHOW dough, reuse,"),
    "Say reuse once, at the end, as in SHOW dough, 1 spare, reuse.",
  )
  expect_refusal(session, "SHOW 1/2 tart, reuse", cut_too_late("tart"))
  expect say(edit session, "SHOW dough").starts_with("  1 batch of dough, 0 spares\n")
}

test "HELP covers tables and reuse" {
  help = reply_to(Session(), "HELP")
  expect help.contains("  TABLE 2  ") and help.contains("from 1 to 20")
  expect help.contains("  SHOW dough, reuse  ")
}

test "a food can be called reuse" {
  var session = after("INGREDIENT 1 egg\nSTEP Fry: egg -> reuse\nDONE")
  expect say(edit session, "SHOW reuse").starts_with("  1 batch of reuse, 0 spares\n")
  expect say(edit session, "SHOW reuse, reuse").starts_with("  1 batch of reuse, 0 spares, reuse\n")
}

test "tables outlast an EDIT, and are undone and scripted, and a lone one ignores reuse" {
  var session =
    after(sliced_tart, "TABLE 3; SHOW dough, reuse; EDIT; DONE; TABLE 4; UNDO; SHOW tart")
  expect session.dialogue.tables_with_shots().map(table => table.number) == [3]
  expect say(edit session, "PLAN") == plan_for(sliced_tart, "SHOW dough; SHOW tart")
  expect say(edit session, "PLAN").starts_with("  Shopping list\n    400 g flour:")

  for line in ["TABLE 4", "SHOW 2 tarts"] { _ = say(edit session, line) }
  expect say(edit session, "PLAN").starts_with("  Shopping list\n    600 g flour:")

  var resumed = after(say(edit session, "SCRIPT").cut_text("\nOK ").0)
  expect say(edit resumed, "PLAN") == say(edit session, "PLAN")
  expect resumed.dialogue.chosen == 4
}

// ## Steps with a size

test "each table does a step in multiples of its size, and holds the surplus for the next" {
  sheet = plan_for(buns, "SHOW 1/4 dough; TABLE 2; ROUND step 1 to 1/2; SHOW 6 buns")
  expect sheet.starts_with("  Shopping list\n    480 g flour:")
  expect steps_at(sheet, 1) == ["1. Knead: 1/2 x the recipe"]
  expect at_table(sheet, 1).ends_with("PHOTOGRAPH table 1; Hold 1/4 batch of dough")
  expect steps_at(sheet, 2)
    == ["1. Knead: 1/2 x the recipe", "2. Prove: 1/2 x the recipe", "3. Bake: 1/2 x the recipe"]
  expect at_table(sheet, 2).ends_with("PHOTOGRAPH table 2; Discard 1/4 batch of dough")
}

test "a step with a size and two outputs feeds two tables, and a photograph comes back" {
  pie = """
    INGREDIENT 4 eggs
    STEP Separate: eggs -> 4 yolks, 4 whites
    STEP Whip: whites -> meringue
    STEP Cook: yolks -> curd
    STEP Top: curd, meringue -> 1 pie
    DONE
    """
  sheet =
    plan_for(pie, "ROUND step 1 to 1/2; SHOW 1/4 meringue, reuse; SHOW yolk; TABLE 2; SHOW pie")
  expect sheet.starts_with("  Shopping list\n    6 x eggs:")
  expect sheet.contains("""
      Table 1
        Step 1. Separate: 1/2 x the recipe
          Take 2 x eggs
          Make 2 x yolks, 2 x whites
        SET ASIDE 1 x yolks to photograph
        Step 2. Whip: 1/4 x the recipe
          Take 1 x whites
          Make 1/4 batch of meringue
        SET ASIDE 1/4 batch of meringue to photograph
        PHOTOGRAPH table 1
        TAKE BACK 1/4 batch of meringue
        Hold 1 x yolks
        Hold 1 x whites
        Hold 1/4 batch of meringue
      Table 2
    """)
  expect steps_at(sheet, 2) == [
    "1. Separate: 1 x the recipe",
    "2. Whip: 3/4 x the recipe",
    "3. Cook: 1 x the recipe",
    "4. Top: 1 x the recipe",
  ]
  expect at_table(sheet, 2).ends_with("; Discard 1 x yolks; Discard 2 x whites")
}
