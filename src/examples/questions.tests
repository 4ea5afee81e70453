// The questions that stop the dialogue, and their answers.
import ../helpers { after, cooked_plan, expect_refusal, reply_to, say }
import ../measure { Unit }
import ../samples { butter_twice, custard, pantry }

// ## Food that's used twice

test "the dialogue stops at food that's used twice" {
  var session = after(butter_twice, "UNDO")
  expect say(edit session, "STEP Melt: 100 g butter -> glaze") == """
      MORE       buy enough for this step too
      SPLIT 1/2  give this step that share of it, and cut back the others
      REST       use just the 50 g butter
      UNDO       take back this step
    ASK Used twice: this step wants 100 g butter, but there's 200 g butter: 150 g to step 1, 50 g unused.
    """
  expect_refusal(
    session,
    each("INGREDIENT 1 lemon", "STEP Bake: dough -> 1 shell"),
    "Answer the question first, or UNDO.",
  )
  expect_refusal(
    session,
    each("SPLIT", "SPLIT 0", "SPLIT 1"),
    "Give this step's share, between 0 and 1, as in SPLIT 1/2.",
  )
}

test "REST takes what's left" {
  var session = after(butter_twice)
  expect say(edit session, "REST") == """
      Now 200 g butter: 150 g to step 1, 50 g to step 2
    OK Step 2. Melt: 50 g butter -> 1 batch of glaze
    """
  expect_refusal(session, "REST", "There's no question to answer.")
}

test "SPLIT cuts back the earlier steps in proportion, and only if it has to" {
  var session = after(butter_twice, "REST; STEP Fry: butter -> sauce")
  expect_refusal(session, "REST", "That isn't one of the choices.")
  expect say(edit session, "SPLIT 1/3")
    .starts_with("  Now 200 g butter: 100 g to step 1, 33 1/3 g to step 2, 66 2/3 g to step 3\n")

  session = after(butter_twice)
  expect say(edit session, "SPLIT 1/10")
    .starts_with("  Now 200 g butter: 150 g to step 1, 20 g to step 2, 30 g unused\n")
}

test "MORE of an ingredient buys the difference" {
  var session = after(butter_twice)
  expect say(edit session, "MORE") == """
      Now 250 g butter: 150 g to step 1, 100 g to step 2
    OK Step 2. Melt: 100 g butter -> 1 batch of glaze
    """
}

test "MORE of a mixture scales up its step, uses leftovers first and buys whole items" {
  var session = after("""
    INGREDIENT 200 g butter
    INGREDIENT 3 eggs
    INGREDIENT 1/2 lemon
    STEP Rub in: 100 g butter, eggs -> dough
    STEP Line: dough, lemon -> 1 shell
    STEP Weave: 1/2 dough -> 1 lattice
    """)
  expect say(edit session, "MORE") == """
      Now 200 g butter: 150 g to step 1, 50 g unused
      Now 5 x eggs: 4 1/2 to step 1, 1/2 unused
      Now 1 1/2 batches of dough: 1 batch to step 2, 1/2 batch to step 3
    OK Step 3. Weave: 1/2 batch of dough -> 1 x lattice
    """

  // A batch is the same size as before.
  expect say(edit session, "STEP Roll: 1/2 dough -> 4 cookies").contains("wants 1/2 batch of dough")
}

test "a batch keeps its size after MORE, whether or not it's weighed" {
  session = after("""
    INGREDIENT 500 g flour
    STEP Mix: flour -> {each("dough", "500 g dough")}
    STEP Line: 1 batch of dough -> 1 shell
    STEP Weave: 1 batch of dough -> 1 lattice
    MORE
    STEP Roll: 1 batch of dough -> 1 lid
    MORE
    STEP Assemble: shell, lattice, lid -> 1 pie
    DONE
    SHOW pie
    """)
  expect cooked_plan(session).starts_with("  Shopping list\n    1500 g flour:")
}

test "an answer that can't be exact is refused, and the question stays open" {
  var session = after(butter_twice, "REST; STEP Line: {Int.max_value()} dough -> 1 shell")
  expect_refusal(
    session,
    "MORE",
    "Keeping that exact would take a number of over 18 digits. Try rounder amounts.",
  )
  expect say(edit session, "REST").ends_with("OK Step 3. Line: 1 batch of dough -> 1 x shell")
}

test "each shortage in a step gets its own question, and UNDO takes back the answers too" {
  before = after(butter_twice, "REST; INGREDIENT 1 lemon")
  var session = copy before
  expect say(edit session, "STEP Mix: 2 lemons, eggs -> curd")
    .ends_with("ASK Not enough: this step wants 2 x lemon, but there's 1 x lemon: 1 unused.")
  expect_refusal(session, "SPLIT 1/2", "That isn't one of the choices.")
  expect say(edit session, "REST").contains("ASK Used twice: this step wants 3 x eggs")
  expect say(edit session, "SPLIT 2/3").ends_with("Mix: 2 x eggs, 1 x lemon -> 1 batch of curd")
  expect say(edit session, "UNDO") == "OK Took back: STEP Mix: 2 lemons, eggs -> curd"
  expect session == before
}

// ## Stated yields

fn too_little_for(step: Int) -> Text {
  "That would leave step {step} too little for its stated yield. Answer MORE, or correct its amounts."
}

test "SPLIT can't cut back a step that gives a weight for what it makes" {
  var session = after("""
    INGREDIENT 200 g butter
    INGREDIENT 100 g flour
    STEP Melt: butter -> 200 g melted butter
    STEP Rub: butter, flour -> dough
    """)
  expect_refusal(session, "SPLIT 1/2", too_little_for(step: 1))
  expect say(edit session, "MORE").contains("\nOK Step 2.")
  expect say(edit session, "TRACE").contains("400 g butter: 200 g to step 1, 200 g to step 2\n")
}

test "a new step with a stated yield gets at least what it asked for" {
  var session = after("INGREDIENT 200 g butter\nSTEP Rub: 150 g butter -> dough")
  expect say(edit session, "STEP Melt: 100 g butter -> 100 g melted butter") == """
      MORE       buy enough for this step too
      SPLIT 1/2  give this step that share of it, and cut back the others
      UNDO       take back this step
    ASK Used twice: this step wants 100 g butter, but there's 200 g butter: 150 g to step 1, 50 g unused.
    """
  expect_refusal(session, each("REST", "SPLIT 1/4"), too_little_for(step: 2))
  expect say(edit session, "SPLIT 1/2")
    .starts_with("  Now 200 g butter: 100 g to step 1, 100 g to step 2\n")
}

// Returns the first word of each choice in a question.
fn offered(question: Str) -> Text {
  question.lines().filter_map(line => line.strip_prefix("  ")?.cut(' ').0).join(" ")
}

test "SPLIT isn't offered if a stated yield has all of the food" {
  melt = "INGREDIENT 200 g butter\nSTEP Melt: butter -> 200 g melted butter"
  expect offered(reply_to(after(melt), "STEP Rub: butter -> dough")) == "MORE UNDO"

  var session = after("INGREDIENT 200 g butter\nSTEP Melt: 150 g butter -> 150 g melted butter")
  expect offered(say(edit session, "STEP Rub: butter -> dough")) == "MORE SPLIT REST UNDO"
  expect say(edit session, "SPLIT 1/4").ends_with("OK Step 2. Rub: 50 g butter -> 1 batch of dough")
}

test "a new step with a stated yield is offered SPLIT only if a share could be enough" {
  (earlier, wanted, choices) = each(
    ("dough", 199, "MORE SPLIT UNDO"),
    ("dough", 200, "MORE UNDO"),
    ("150 g dough", 51, "MORE UNDO"),
  )
  var session = after("INGREDIENT 200 g butter\nSTEP Rub: 150 g butter -> {earlier}")
  expect offered(say(edit session, "STEP Melt: {wanted} g butter -> 50 g ghee")) == choices
  expect say(edit session, "SPLIT 999/1000").starts_with("ERR") == not choices.contains("SPLIT")
}

test "two eggs can't be separated into three yolks" {
  session = after("""
    INGREDIENT 3 eggs
    STEP Separate: eggs -> 3 yolks, 3 whites
    STEP Beat: 1 egg -> glaze
    """)
  expect_refusal(session, "SPLIT 1/3", too_little_for(step: 1))
}

test "a count isn't a stated yield if it's made from a mixture, or from several foods" {
  var session = after("""
    INGREDIENT 300 g flour
    STEP Mix: flour -> dough
    STEP Line: dough -> 1 shell
    STEP Weave: shell, dough -> 1 pie
    """)
  expect say(edit session, "SPLIT 1/3")
    .contains("dough: 2/3 batch to step 2, 1/3 batch to step 3\n")
}

test "a step keeps its stated yield when ADD gives it another food" {
  session = after("""
    INGREDIENT 3 eggs
    INGREDIENT 1 pinch salt
    STEP Boil: eggs -> 3 boiled eggs
    DONE
    ADD 1
    EDIT
    STEP Beat: 1 egg -> glaze
    """)
  expect_refusal(session, "SPLIT 1/3", too_little_for(step: 1))
}

test "any unit states a yield, for any of a step's outputs" {
  unit = each(Unit.all.filter(unit => unit is not :item | :batch))
  outputs = each("2 _ syrup", "foam, 2 _ syrup", "2 _ syrup, 1 pit").replace("_", unit.singular)
  session =
    after("INGREDIENT 2 g sugar\nINGREDIENT 1 plum\nSTEP Boil: 3 g sugar, plum -> {outputs}")
  expect_refusal(session, "REST", too_little_for(step: 1))
}

// ## Food that's unused

test "DONE asks about each food that's unused, and serves the dish" {
  var session = after(custard)
  expect say(edit session, "DONE") == """
      DISCARD    throw it away
      SERVE      serve it with the dish
      ADD n      put it into step n, from 1 to 2
      UNDO       go back to enter more steps
    ASK Unused: what happens to 100 ml milk?
    """
  expect say(edit session, "ADD 2").ends_with("ASK Unused: what happens to 3 x whites?")
  expect say(edit session, "DISCARD") == """
      Now 3 x whites: 3 discarded
      Stages: yolks, whites, custard
    OK Everything is accounted for. Shot mode: SHOW the stages that you want, then PLAN.
    """

  traced = say(edit session, "TRACE")
  expect traced.contains("Cook: 500 ml milk, 3 x yolks -> 1 batch of custard")
  expect traced.contains("500 ml milk: 500 ml to step 2\n")
  expect traced.contains("1 batch of custard: 1 batch served")
}

test "a leftover can go only into a step that comes after it's made" {
  session = after(custard, "DONE; SERVE")
  expect_refusal(session, "ADD 1", "There's no whites yet at step 1.")
  expect_refusal(session, "ADD 3", "There's no step 3.")
  expect_refusal(session, each("ADD 0", "ADD -1", "ADD"), "Give a step's number, as in ADD 2.")
  expect_refusal(session, "REST", "That isn't one of the choices.")
}

test "if the last step makes several things, none is taken for the dish" {
  var session = after("INGREDIENT 1 egg\nSTEP Separate: egg -> 1 yolk, 1 white")
  expect say(edit session, "DONE").ends_with("ASK Unused: what happens to 1 x yolk?")
}

test "EDIT frees what was served or discarded" {
  var session = after(custard, "DONE; SERVE; DISCARD")
  expect_refusal(
    session,
    "STEP Whip: whites -> foam",
    "This is shot mode. EDIT goes back to the recipe.",
  )
  _ = say(edit session, "EDIT")
  expect session.dialogue == after(custard).dialogue
  expect_refusal(session, "EDIT", "That's for shot mode. Finish the recipe with DONE first.")
}

test "a recipe needs a step" { expect_refusal(after(pantry), "DONE", "Enter a STEP first.") }
