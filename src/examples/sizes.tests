// ROUND, and the plans for steps that have a size.
import ../cook
import ../helpers { after, expect_refusal, plan_for, reply_to, say }
import ../samples { buns }
import ../session { Session }

const bun_from_half_a_dough = "SHOW bun, 1 spare; ROUND step 1 to 1/2"

// Returns what a plan of one table buys first, how much it does of each step and what it discards.
fn outline(sheet: Str) -> Text {
  var parts: List<Text> = [sheet.lines()[1].cut(':').0.trim()]
  for line in sheet.lines() {
    if line.starts_with("  Step ") { parts.push(cook.cut_at(line, ": ").1) }
    if line.starts_with("    Discard ") { parts.push(line.trim()) }
  }

  parts.join("; ").replace(" x the recipe", "")
}

test "one bun and a spare come from half a dough" {
  expect plan_for(buns, bun_from_half_a_dough) == """
      Shopping list
        240 g flour: 240 g to step 1
        3 g yeast: 3 g to step 1
        1 x eggs: 1 to step 1
      Step 1. Knead: 1/2 x the recipe
        Take 240 g flour, 3 g yeast, 1 x eggs
        Make 1/2 batch of dough
        Keep 1/6 batch of dough for step 2
        Discard 1/3 batch of dough
      Step 2. Prove: 1/6 x the recipe
        Take 1/6 batch of dough
        Make 1/6 batch of risen dough
        Keep 1/6 batch of risen dough for step 3
      Step 3. Bake: 1/6 x the recipe
        Take 1/6 batch of risen dough
        Make 2 x buns
        SET ASIDE 1 x buns to photograph
        SET ASIDE 1 x buns as spare
    OK That puts 1 stage on the table together.
    """
}

test "earlier steps grow to feed a step with a size, which is skipped if nothing needs it" {
  lines = "SHOW bun, 1 spare; ROUND step 2 to 1"
  expect outline(plan_for(buns, lines))
    == "480 g flour; 1; 1; Discard 5/6 batch of risen dough; 1/6"
  expect outline(plan_for(buns, "{lines}; SHOW 1/4 dough; DROP bun"))
    == "120 g flour; 1/4; skip it; skip it"
}

test "each step is rounded to its own size, after the steps that it feeds" {
  sizes = "ROUND step 1 to 0.5; round STEP 2 TO 1/3"
  expect outline(plan_for(buns, "{sizes}; SHOW 4 buns"))
    == "240 g flour; 1/2; Discard 1/6 batch of dough; 1/3; 1/3"
  expect outline(plan_for(buns, "{sizes}; SHOW 5 buns"))
    == "480 g flour; 1; Discard 1/3 batch of dough; 2/3; Discard 1/4 batch of risen dough; 5/12"
}

test "a step with a size can be done more than once over" {
  sheet = plan_for(buns, "ROUND step 1 to 1/2; SHOW 13 buns")
  expect sheet.contains("720 g flour: 720 g to step 1\n")
    and sheet.contains("3 x eggs: 3 to step 1\n")
  expect sheet.contains("Step 1. Knead: 1 1/2 x the recipe, so 1/2 extra\n")
  expect sheet.contains("Discard 5/12 batch of dough\n")
}

test "a size can be replaced, removed and brought back by UNDO" {
  var session = after(buns, "{bun_from_half_a_dough}; ROUND step 1 to 1/4")
  in_quarters = say(edit session, "PLAN")
  expect outline(in_quarters).starts_with("120 g flour;")

  expect say(edit session, "ROUND step 1 to {each("any", "ANY")}")
    == "OK Step 1 is done in any amount."
  expect outline(say(edit session, "PLAN")).starts_with("80 g flour;")
  expect say(edit session, "PLAN") == plan_for(buns, "SHOW bun, 1 spare")

  _ = say(edit session, "UNDO")
  expect say(edit session, "PLAN") == in_quarters
  expect say(edit session, "ROUND step 3 to any") == "OK Step 3 is done in any amount."
  expect say(edit session, "PLAN") == in_quarters
}

test "a size is written like any other number" {
  (typed, size) =
    each(("1", "1"), ("1.0", "1"), ("0.5", "1/2"), ("½", "1/2"), ("2/6", "1/3"), ("0.25", "1/4"))
  expect reply_to(after(buns), "ROUND step 2 to {typed}")
    == "OK Step 2 is done in multiples of {size} x the recipe."
}

test "ROUND takes one of the recipe's steps and one of four sizes, in shot mode" {
  session = after(buns, bun_from_half_a_dough)
  for line in ["ROUND", "ROUND step 1", "ROUND step 1 to", "ROUND 1 to 1", "ROUND step 1 1/2"] {
    expect_refusal(session, line, "Give a step and its size, as in ROUND step 1 to 1/2.")
  }

  for step in ["0", "-1", "1.5", "1 2", "knead"] {
    expect_refusal(
      session,
      "ROUND step {step} to 1",
      "Give a step's number, as in ROUND step 1 to 1/2.",
    )
  }

  for size in ["0", "2", "2/3", "1/5", "0.33", "1 1/2", "-1", "1/0", "1/2 batch", "any amount"] {
    expect_refusal(
      session,
      "ROUND step 1 to {size}",
      "A step's size is 1, 1/2, 1/3 or 1/4, or else any.",
    )
  }

  for size in ["1", "any"] {
    expect_refusal(session, "ROUND step 4 to {size}", "There's no step 4.")
    expect_refusal(
      after(buns, "EDIT"),
      "ROUND step 1 to {size}",
      "That's for shot mode. Finish the recipe with DONE first.",
    )
  }
}

test "a size leaves TRACE alone, outlasts an EDIT and is scripted" {
  var session = after(buns, bun_from_half_a_dough)
  sheet = say(edit session, "PLAN")
  expect say(edit session, "TRACE") == reply_to(after(buns), "TRACE")

  for line in ["EDIT", "DONE"] { _ = say(edit session, line) }
  expect say(edit session, "PLAN") == sheet
  expect reply_to(after(say(edit session, "SCRIPT").cut_text("\nOK ").0), "PLAN") == sheet
}

test "MORE ignores a size, which is then a part of the larger step" {
  lines = "EDIT; STEP Shape: 1/4 dough -> 1 roll"
  var session = after(buns, "ROUND step 1 to 1/2; {lines}")
  expect say(edit session, "MORE") == reply_to(after(buns, lines), "MORE")
  expect say(edit session, "TRACE").starts_with("  600 g flour:")

  for line in ["DONE", "DISCARD", "DISCARD", "SHOW roll"] { _ = say(edit session, line) }
  expect outline(say(edit session, "PLAN"))
    == "300 g flour; 1/2; Discard 3/8 batch of dough; skip it; skip it; 1"
}

test "a size never has the cook bake part of a bun" {
  lines = "INGREDIENT 600 g dough\nSTEP Bake: dough -> 6 buns\nDONE\nROUND step 1 to 1/4"
  expect outline(plan_for(lines, "SHOW bun")) == "300 g dough; 1/2; Discard 2 x buns"
  expect outline(plan_for(lines, "SHOW 4 buns")) == "600 g dough; 1; Discard 2 x buns"
}

test "HELP covers ROUND" {
  help = reply_to(Session(), "HELP")
  expect help.contains("  ROUND step 1 to 1/2  ") and help.contains("  ROUND step 1 to any  ")
}
