fn Session.say(edit self, line: Str) -> Text { (@respond(line)?.lines() else "").trim_end() }

// Returns a session that has accepted these lines.
fn after(lines: Str) -> Session {
  var session = Session()
  for line in lines.lines() {
    answer = session.say(line)
    if answer.starts_with("ERR") { panic("{line}: {answer}") }
  }

  session
}

// Expects a line to be refused, and to change nothing.
fn expect_refusal(session: Session, line: Str, reason: Str) {
  var tried = copy session
  expect tried.say(line) == "ERR {reason}"
  expect tried == session
}

// ## Ingredients

test "ingredients are listed and traced" {
  var session = Session()
  expect session.say("INGREDIENT 250g Flour") == "OK Listed 250 g flour."
  expect session.say("ingredient 3 eggs") == "OK Listed 3 x eggs."
  expect session.say("TRACE") == """
      250 g flour: 250 g unused
      3 x eggs: 3 unused
    OK 2 foods in 0 steps.
    """
}

test "an ingredient needs an amount and a name of its own" {
  session = after("INGREDIENT 3 eggs")
  expect_refusal(
    session,
    each("INGREDIENT salt", "INGREDIENT 1 batch of salt"),
    "Say how much to buy, as in 250 g flour, 3 eggs or 1 pinch of salt.",
  )
  expect_refusal(
    session,
    "INGREDIENT 1 EGG",
    "There's already a food called eggs. Give this one another name.",
  )
}
