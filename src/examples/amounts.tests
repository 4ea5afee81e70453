// The ways to write an amount, wherever one can go.
import unicode
import ../helpers { after, expect_refusal, reply_to, say }
import ../measure { Unit }
import ../samples { butter_twice, pantry, tart }
import ../session { Session }

// ## Fraction signs

fn each_sign() -> Text { "{each("¼½¾⅐⅑⅒⅓⅔⅕⅖⅗⅘⅙⅚⅛⅜⅝⅞".char_list())}" }

// Returns the dialogue so far, and a next line with a blank for an amount.
fn each_blank() -> (Str, Str) {
  each(
    (pantry, "INGREDIENT _ lemon"),
    (pantry, "INGREDIENT 1_ cups milk"),
    (pantry, "STEP Mix: _ of flour, 2 _ eggs -> _ kg dough"),
    (butter_twice, "SPLIT _"),
    (tart, "SHOW _ dough"),
  )
}

test "a fraction sign means the same as its digits, wherever an amount can go" {
  sign = each_sign()
  digits = unicode.nfkc(sign).replace("\u{2044}", "/")
  (so_far, line) = each_blank()
  response = reply_to(after(so_far), line.replace("_", sign))
  expect response == reply_to(after(so_far), line.replace("_", " {digits}"))
  expect not response.starts_with("ERR")
}

test "a fraction sign ends its number" {
  number = each_sign() + each("0", "7", ".5", "/2", "½")
  (so_far, line) = each_blank()
  expect reply_to(after(so_far), line.replace("_", number)).starts_with("ERR")
}

test "a stray digit doesn't become part of a fraction sign" {
  expect_refusal(Session(), "INGREDIENT ½2 lemons", "I can't read \"1/2 2\" as a number.")
}

test "SPLIT takes a fraction sign, and so does an amount in eighths" {
  expect reply_to(after(butter_twice), "SPLIT ½")
    .starts_with("  Now 200 g butter: 100 g to step 1, 100 g to step 2\n")
  expect reply_to(Session(), "INGREDIENT 1⅜ cups milk") == "OK Listed 1 3/8 cups of milk."
}

// ## Units

test "a unit can have a full stop, as cookbooks print it" {
  var session = Session()
  expect say(edit session, "INGREDIENT 1/2 tsp. salt") == "OK Listed 1/2 tsp salt."
  expect say(edit session, "INGREDIENT 2 Tbsp. oil") == "OK Listed 2 tbsp oil."
  expect say(edit session, "INGREDIENT 8oz. cheese") == "OK Listed 8 oz cheese."
  expect say(edit session, "STEP Mix: 1/4 tsp salt, 3 tsp. oil, 1/2 lb. cheese -> 9 oz. spread")
    == "OK Step 1. Mix: 1/4 tsp salt, 1 tbsp oil, 8 oz cheese -> 9 oz spread"
}

test "a word that isn't a unit begins the name of a whole item" {
  name = each("St. Clement cakes", "pint cream", "tsp.. salt", "s. truffles")
  expect reply_to(Session(), "INGREDIENT 2 {name}") == "OK Listed 2 x {name.lower_ascii()}."
}

test "a full stop after a unit changes nothing, wherever a unit can go" {
  unit = each(Unit.all.filter(unit => unit is not :item))
  recipe = "INGREDIENT 1 plum\nSTEP Boil: plum -> {if unit is :batch { "" } else { "5 {unit.singular}" }} jam"
  places = [
    (recipe, "INGREDIENT 2_ sugar"),
    (recipe, "STEP Warm: 1½_ of jam -> glaze"),
    (recipe, "STEP Warm: jam -> 2.5_ glaze"),
    ("{recipe}\nDONE", "SHOW 2_ jam, 1 spare"),
    ("{recipe}\nDONE\nSHOW jam", "DROP 2_ jam"),
  ]
  for (so_far, line) in places {
    session = after(so_far)
    for word in [unit.singular, unit.plural, unit.long_name, unit.plural.upper_ascii()] {
      for gap in ["", " "] {
        var plain = copy session, stopped = copy session
        response = say(edit plain, line.replace("_", "{gap}{word}"))
        expect say(edit stopped, line.replace("_", "{gap}{word}.")) == response
        expect stopped.dialogue == plain.dialogue
        expect unit is :batch or not response.starts_with("ERR")
      }
    }
  }
}

test "an amount that could be read in two ways is read in one, and the reply shows which" {
  var session = Session()
  expect say(edit session, "INGREDIENT 1 pound cake") == "OK Listed 1 lb cake."
  expect say(edit session, "INGREDIENT 12 x cup cakes") == "OK Listed 12 x cup cakes."
  expect say(edit session, "INGREDIENT 1 cup milk") == "OK Listed 1 cup of milk."
  expect say(edit session, "STEP Brush: 1/4 tsp milk, 2 x cup cakes -> cookies")
    == "OK Step 1. Brush: 2 x cup cakes, 1/192 cup of milk (about 0.00521) -> 1 batch of cookies"
  expect say(edit session, "STEP Stack: 3 cookies -> 1 tower") == """
      MORE       make enough for this step too
      REST       use just the 1 batch of cookies
      UNDO       take back this step
    ASK Not enough: this step wants 3 batches of cookies, but there's 1 batch of cookies: 1 batch unused.
    """
}
