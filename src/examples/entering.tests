// Entering ingredients and steps, and what their words come to.
import ../cook
import ../helpers { after, cooked_plan, expect_refusal, reply_to, say }
import ../samples { pantry }
import ../session { Session }

// ## Ingredients

test "ingredients are listed and traced" {
  var session = Session()
  expect say(edit session, "INGREDIENT 250g Flour") == "OK Listed 250 g flour."
  expect say(edit session, "ingredient 3 eggs") == "OK Listed 3 x eggs."
  expect say(edit session, "TRACE") == """
      250 g flour: 250 g unused
      3 x eggs: 3 unused
    OK 2 foods in 0 steps.
    """
}

test "an ingredient needs an amount and a name of its own" {
  session = after("INGREDIENT 3 eggs")
  expect_refusal(
    session,
    each("INGREDIENT salt", "INGREDIENT 1 batch of salt"),
    "Say how much to buy, as in 250 g flour, 3 eggs or 1 pinch of salt.",
  )
  expect_refusal(
    session,
    "INGREDIENT 1 EGG",
    "There's already a food called eggs. Give this one another name.",
  )
}

// ## Steps

test "each mixture is followed through the steps" {
  var session = after(pantry)
  expect say(edit session, "STEP Separate: eggs -> 3 yolks, 3 whites")
    == "OK Step 1. Separate: 3 x eggs -> 3 x yolks, 3 x whites"
  expect say(edit session, "STEP Rub in: 250 g flour, 3/4 of butter, 1 yolk -> dough")
    == "OK Step 2. Rub in: 1/4 kg flour, 150 g butter, 1 x yolks -> 1 batch of dough"
  _ = say(edit session, "STEP Line: trim the edge: 2/3 dough, rest of butter -> 1 shell")
  expect say(edit session, "TRACE") == """
      1 kg flour: 1/4 kg to step 2, 3/4 kg unused
      200 g butter: 150 g to step 2, 50 g to step 3
      3 x eggs: 3 to step 1
      Step 1. Separate: 3 x eggs -> 3 x yolks, 3 x whites
        3 x yolks: 1 to step 2, 2 unused
        3 x whites: 3 unused
      Step 2. Rub in: 1/4 kg flour, 150 g butter, 1 x yolks -> 1 batch of dough
        1 batch of dough: 2/3 batch to step 3, 1/3 batch unused
      Step 3. Line: trim the edge: 50 g butter, 2/3 batch of dough -> 1 x shell
        1 x shell: 1 unused
    OK 7 foods in 3 steps.
    """
}

test "a step that can't be followed is refused whole" {
  session = after(pantry, "STEP Melt: butter -> ghee")
  (line, reason) = each(
    ("Mix flour -> dough", "Write a step like this: STEP Rub in: flour, 125 g butter -> dough"),
    ("Mix: flour, sugar -> dough", "There's no food called sugar. TRACE lists them."),
    ("Mix: flour, dough -> dough", "There's no food called dough. TRACE lists them."),
    (
      "Mix: flour -> dough, ghee",
      "There's already a food called ghee. Give this one another name.",
    ),
    ("Mix: 1 egg, 2 eggs -> dough", "This step lists eggs twice. Give one amount for it."),
    ("Mix: rest of butter -> dough", "There's no butter left, so say how much you want."),
    ("Mix: flour ->", "A food's name is missing."),
    (
      "Mix: 1 cup flour -> dough",
      "The recipe has 1 kg flour. Measure it that way, or as a share such as 1/2 of flour.",
    ),
    (
      "Mix: flour -> 1/2 loaf",
      "A step makes a mixture, as in dough or 500 g dough, or whole items, as in 1 tart.",
    ),
  )
  expect_refusal(session, "STEP {line}", reason)
}

test "a name that could be either of two foods is refused" {
  var session = after("INGREDIENT 2 pats\nINGREDIENT 3 pates")
  expect_refusal(session, "STEP Melt: pat -> sauce", "That could be pats or pates. Say which.")
  expect say(edit session, "STEP Melt: 3 pate -> sauce")
    == "OK Step 1. Melt: 3 x pates -> 1 batch of sauce"
}

test "a step takes up to thirty foods" {
  spices = List.filled_by(31, i => "spice {i}")
  var session = after(spices.map(spice => "INGREDIENT 1 g {spice}").join("\n"))
  expect_refusal(
    session,
    "STEP Mix: {spices.join(",")} -> rub",
    "A step can take at most 30 foods.",
  )
  expect say(edit session, "STEP Mix: {spices[..30].join(",")} -> rub").starts_with("OK")
}

test "ADD can't give a step a thirty-first food, but can give it more of one that it has" {
  spices = List.filled_by(31, i => "spice {i + 1}")
  listed = spices.map(spice => "INGREDIENT 2 g {spice}").join("\n")
  var session = after("{listed}\nSTEP Mix: 1 g {spices[..30].join(",")} -> blend\nDONE")
  expect say(edit session, "ADD 1 for spice 1")
    .ends_with("ASK Unused: what happens to 2 g spice 31?")
  expect_refusal(session, "ADD 1 for spice 31", "A step can take at most 30 foods.")
  expect say(edit session, "DISCARD").contains("\nOK Everything is accounted for. Shot mode")
}

// ## Shares

const apples = "INGREDIENT 6 apples\nINGREDIENT 100 g sugar"

const apple_tart = """
  INGREDIENT 6 apples
  INGREDIENT 100 g sugar
  STEP Stew: 1/2 the apples, half the sugar -> puree
  STEP Slice: rest of the apples, ½ the sugar -> fans
  STEP Layer: puree, fans -> 1 tart
  DONE
  SHOW puree
  """

test "half the apples is three of six" {
  expect reply_to(after(apples), "STEP Stew: 1/2 the apples, sugar -> puree")
    == "OK Step 1. Stew: 3 x apples, 100 g sugar -> 1 batch of puree"

  var session = after(apple_tart)
  traced = say(edit session, "TRACE")
  expect traced.contains("Stew: 3 x apples, 50 g sugar ->")
  expect traced.contains("Slice: 3 x apples, 50 g sugar ->")
  expect cooked_plan(session)
    .starts_with("  Shopping list\n    3 x apples: 3 to step 1\n    50 g sugar: 50 g to step 1\n")
}

test "SHOW tells a share from a count" {
  var session = after(apple_tart)
  expect_refusal(
    session,
    "SHOW 2 the apples",
    "A share is less than 1, as in \"1/3 of eggs\". For a count, write \"2 eggs\".",
  )
  for (typed, shown) in [
    ("1/3 the apples", "2 x apples"),
    ("1/2 apple", "1/2 x apples"),
    ("apple", "1 x apples"),
    ("1/2 the tart", "1/2 x tart"),
    ("50 g of the sugar", "50 g sugar"),
  ] {
    expect say(edit session, "SHOW {typed}").contains("\n  {shown}, 0 spares\n")
  }
}

// ## Doubtful singulars

const eight_slices = """
  INGREDIENT 200 g flour
  INGREDIENT 30 ml cream
  STEP Bake: flour -> 1 tart
  STEP Cut: tart -> 8 slices
  """

test "a plate doesn't take all eight slices" {
  var session = after(eight_slices)
  expect_refusal(
    session,
    "STEP Plate: {each("slice", "half of slice")}, cream -> 1 plated slice",
    "The recipe has 8 x slices. Give a count, such as 1 slice, or write slices.",
  )
  expect say(edit session, "STEP Plate: 1 slice, cream -> 1 plated slice").starts_with("OK")
  expect say(edit session, "DONE").ends_with("ASK Unused: what happens to 7 x slices?")

  for line in ["DISCARD", "SHOW plated slice, 2 spares"] { _ = say(edit session, line) }
  expect cooked_plan(session)
    .starts_with("  Shopping list\n    200 g flour: 200 g to step 1\n    90 ml cream:")
}

test "half of an apple isn't shown as three" {
  expect_refusal(
    after(apple_tart),
    each("SHOW 1/2 of apple", "SHOW 1/2 the apple"),
    "The recipe has 6 x apples. Give a count, such as 1 apple, or write apples.",
  )
}

test "a singular that isn't doubtful takes all of its food" {
  var session =
    after("INGREDIENT 3 egg\nINGREDIENT 1 onions\nINGREDIENT 100 g oats\nINGREDIENT 2 lemons")
  expect say(edit session, "STEP Mix: egg, onion, oat, lemons -> batter")
    == "OK Step 1. Mix: 3 x egg, 1 x onions, 100 g oats, 2 x lemons -> 1 batch of batter"
}

test "a doubtful singular can have any amount but a share" {
  (amount, taken) = each(("rest of", "8"), ("3", "3"), ("1/2", "1/2"), ("1/4 batch of", "2"))
  expect reply_to(after(eight_slices), "STEP Crumble: {amount} slice -> crumbs")
    == "OK Step 3. Crumble: {taken} x slices -> 1 batch of crumbs"
}

test "a singular becomes doubtful once MORE has bought a second item" {
  expect_refusal(
    after("INGREDIENT 1 cherries\nSTEP Stone: cherry -> pulp\nSTEP Dip: cherry -> garnish\nMORE"),
    "STEP Chop: cherry -> bits",
    "The recipe has 2 x cherries. Give a count, such as 1 cherry, or write cherries.",
  )
}

test "the count that's suggested for a doubtful singular takes one item" {
  name = each("bun", "cup cake", "cup", "x bun", "of bun")
  var session = after("INGREDIENT 3 x {name}s")
  (count, _) =
    cook.cut_at(cook.cut_at(say(edit session, "STEP Ice: {name} -> treat"), "such as ").1, ",")
  expect say(edit session, "STEP Ice: {count} -> treat")
    == "OK Step 1. Ice: 1 x {name}s -> 1 batch of treat"
}
