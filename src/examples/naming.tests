// Lines that name their food or their step, so that an edited script can't move them to another.
import ../helpers { after, cooked_plan, expect_refusal, plan_for, reply_to, say }
import ../samples { butter_twice, custard, pantry }
import ../session { Session }

// ## Answers that name their food

test "an answer in an edited script doesn't land on another food" {
  var original = after("""
    INGREDIENT 300 ml milk
    INGREDIENT 2 eggs
    STEP Separate: eggs -> 2 yolks, 2 whites
    STEP Cook: yolks, 200 ml milk -> custard
    DONE
    ADD 2
    DISCARD
    """)
  script = say(edit original, "SCRIPT").cut_text("\nOK ").0.replace("300", "200")
  var edited = Session()
  replies = script.lines().map(line => say(edit edited, line))

  expect say(edit edited, "TRACE").contains("2 x whites: 2 discarded\n")
  expect script.ends_with("  ADD 2 for milk, making custard\n  DISCARD for whites")
  expect replies[5] == "ERR This question is about whites."
  expect replies[6].contains("OK Everything is accounted for. Shot mode")
}

test "an answer can name its food, in any case and number" {
  var session = after("INGREDIENT 2 eggs\nSTEP Beat: eggs -> glaze\nSTEP Boil: 1 egg -> garnish")
  expect_refusal(session, each("MORE for glaze", "MORE for figs"), "This question is about eggs.")
  expect say(edit session, "more FOR Egg").contains("OK Step 2.")
  expect say(edit session, "TRACE").starts_with("  3 x eggs:")
}

test "SCRIPT writes each answer with its food, however it was typed" {
  (so_far, typed, written) = each(
    (butter_twice, "more", "MORE for butter"),
    (butter_twice, "Rest For The Butters", "REST for butter"),
    (butter_twice, "split ½ for butter", "SPLIT 1/2 for butter"),
    (butter_twice, "SPLIT {"0".repeat(1_992)}.5", "SPLIT 1/2 for butter"),
    ("{custard}\nDONE", "serve", "SERVE for milk"),
    ("{custard}\nDONE", "add 2 for MILK", "ADD 2 for milk, making custard"),
    ("{custard}\nDONE\nSERVE", "discard for white", "DISCARD for whites"),
  )
  session = after(so_far, typed)
  expect session.script.ends_with("\n{written}\n")
  expect after(session.script) == session
}

test "an answer is refused unless its name means just the food in question" {
  session = after("INGREDIENT 2 pats\nINGREDIENT 3 pates\nSTEP Melt: pates -> sauce\nDONE")
  expect_refusal(
    session,
    "DISCARD for {each("pates", "pat", "", "1 pats", "half of pats", "pats, pates", "x".repeat(81))}",
    "This question is about pats.",
  )
  expect_refusal(
    session,
    each("DISCARD pats", "DISCARD forpats"),
    "I don't understand that. HELP lists the commands.",
  )
  expect_refusal(after(pantry), "MORE for eggs", "There's no question to answer.")
}

// ## Lines that name what their step makes

const kneading = "STEP Knead: flour -> dough"
const melting = "STEP Melt: jam -> glaze"

// Returns the recipe with these first two steps, as far as the question about its salt.
fn glazed_buns(first: Str, second: Str) -> Text {
  ingredients = "INGREDIENT 480 g flour\nINGREDIENT 6 g salt\nINGREDIENT 50 g jam"
  "{ingredients}\n{first}\n{second}\nSTEP Bake: dough, glaze -> 12 buns\nDONE"
}

test "moving a step in a script doesn't put the salt in the glaze" {
  original = after("{glazed_buns(kneading, melting)}\nADD 1\nROUND step 1 to 1/2")
  [.., add, round] = original.script_lines() else panic("no script")

  var edited = after(glazed_buns(melting, kneading))
  expect_refusal(edited, add, "It's step 2 that makes dough.")
  _ = say(edit edited, "ADD 2")
  expect_refusal(edited, round, "It's step 2 that makes dough.")
}

const one_glazed_bun = """
    Shopping list
      240 g flour: 240 g to step _
      3 g salt: 3 g to step _
      4 1/6 g jam:
  """

test "SCRIPT writes ADD and ROUND with what their step makes" {
  session = after("{glazed_buns(kneading, melting)}\nADD 1\nround STEP 1 TO 0.5\nSHOW bun")
  expect session.script.ends_with(
    "\nADD 1 for salt, making dough\nROUND step 1 to 1/2, making dough\nSHOW bun\n"
  )
  expect cooked_plan(session).starts_with(one_glazed_bun.replace("_", "1"))
  expect plan_for(session.script) == cooked_plan(session)
}

test "a line that says what its step makes is accepted only for that step" {
  var session = after(glazed_buns(melting, kneading))
  for (line, reason) in [
    ("ADD 1 for salt, making dough", "It's step 2 that makes dough."),
    ("ADD 4, making bun", "It's step 3 that makes buns."),
    ("ADD 2, making figs", "There's no food called figs. TRACE lists them."),
    ("ADD 2, making 1 dough", "There's no food called 1 dough. TRACE lists them."),
    ("ADD 2, making flour", "No step makes flour. It's an ingredient."),
    ("ADD 2 for jam, making dough", "This question is about salt."),
    ("ADD 2, making", "Give a step's number, as in ADD 2."),
    ("ADD 2, making glaze, making dough", "Give a step's number, as in ADD 2."),
  ] {
    expect_refusal(session, line, reason)
  }

  expect say(edit session, each("add 2, MAKING Dough", "ADD 2 for salt ,making the doughs"))
    .contains("\nOK ")
  for size in ["1/2", "any"] {
    expect_refusal(session, "ROUND step 1 to {size}, making dough", "It's step 2 that makes dough.")
  }

  for line in ["ROUND step 2 to 1/2, making dough", "ROUND step 3 to any, making bun"] {
    expect say(edit session, line).starts_with("OK")
  }

  expect session.script.ends_with("\nROUND step 3 to any, making buns\n")
  _ = say(edit session, "SHOW bun")
  expect cooked_plan(session).starts_with(one_glazed_bun.replace("_", "2"))
}

test "a wrong step is refused first, then a wrong food, and then a line that doesn't suit the mode" {
  recipe = glazed_buns(melting, kneading).trim_suffix("\nDONE")
  not_yet = "That's for shot mode. Finish the recipe with DONE first."
  var session = after(recipe)
  expect_refusal(session, "ROUND step 1 to 1, making dough", "It's step 2 that makes dough.")
  expect_refusal(session, "ROUND step 2 to 1, making dough", not_yet)
  expect_refusal(session, "ADD 2, making dough", "There's no question to answer.")

  expect say(edit session, "DONE").ends_with("\nASK Unused: what happens to 6 g salt?")
  expect_refusal(session, "ADD 1 for jam, making dough", "It's step 2 that makes dough.")
  expect_refusal(session, "MORE for jam", "This question is about salt.")
  expect_refusal(session, "MORE for salt", "That isn't one of the choices.")
  expect_refusal(session, "ROUND step 2 to 1", "Answer the question first, or UNDO.")
  expect_refusal(session, "PLAN", not_yet)
}

test "UNDO quotes a ROUND as SCRIPT writes it, and takes back an ADD along with its DONE" {
  recipe = glazed_buns(melting, kneading).trim_suffix("\nDONE")
  var session = after(recipe, "DONE; ADD 2; round step 2 to 0.25")
  expect say(edit session, "UNDO") == "OK Took back: ROUND step 2 to 1/4, making dough"
  expect say(edit session, "UNDO") == "OK Took back: DONE"
  expect say(edit session, "SCRIPT").cut_text("\nOK ").0.lines().map(line => line.trim())
    == recipe.lines()

  traced = say(edit session, "TRACE")
  expect traced.contains("6 g salt: 6 g unused\n") and traced.contains("12 x buns: 12 unused\n")
}

test "ADD can name any of its step's outputs, and no other answer can name one" {
  var session = after("""
    INGREDIENT 3 eggs
    INGREDIENT 10 g butter for greasing
    STEP Separate: eggs -> 3 yolks, 3 whites
    STEP Cook: yolks, whites -> 1 omelette
    DONE
    """)
  expect_refusal(
    session,
    "{each("DISCARD", "SERVE for butter for greasing", "MORE", "SPLIT 1/2")}, making yolks",
    "I don't understand that. HELP lists the commands.",
  )
  expect say(edit session, "ADD 1 for butter for greasing, making whites").contains("\nOK ")
  expect session.script.ends_with("\nADD 1 for butter for greasing, making yolks\n")
}

test "what a step makes can't be named by a word that could be either of two foods" {
  session = after("INGREDIENT 1 g lard\nSTEP Shape: lard -> 2 pats, 3 pates\nDONE\nSERVE\nSERVE")
  expect_refusal(
    session,
    "ROUND step 1 to 1, making pat",
    "That could be pats or pates. Say which.",
  )
}

expect reply_to(Session(), "HELP").contains("ADD 1 for salt, making dough")

// ## Awkward names

// Expects a script to come back whole if an answer, an ADD or a ROUND in it has to give this name.
// The name is tried on an ingredient, and on what a step makes.
fn expect_name_survives_script(name: Str) {
  for (naming, rest) in [
    ("INGREDIENT 1 g {name}", "STEP Fry: egg -> 1 omelet; DONE; SERVE"),
    ("STEP Fry: egg -> 1 g {name}", "INGREDIENT 1 g salt; DONE; ADD 1; ROUND step 1 to 1"),
  ] {
    var session = after("INGREDIENT 1 egg")
    if say(edit session, naming).starts_with("ERR") { continue }

    for line in rest.split(';') { _ = say(edit session, line) }
    expect after(session.script) == session
  }
}

test "a script can name a food or a step by an awkward name" {
  expect_name_survives_script(
    each("oil for greasing", "for", "making", "soup to go", "cup cakes", "CRÈME №½", "İzmir figs")
  )
}

test "a script can name a food or a step by any name" (name: Text) {
  expect_name_survives_script("x{name}")
}
