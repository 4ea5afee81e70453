// UNDO and SCRIPT. The other commands have their examples in examples/.
import ./helpers { after, expect_refusal, say }
import ./samples { butter_twice, pantry }

test "UNDO takes back the latest commands, one at a time" {
  var session = after(pantry, "STEP Melt: butter -> ghee; TRACE")
  expect say(edit session, "UNDO") == "OK Took back: STEP Melt: butter -> ghee"
  expect session == after(pantry)

  for _ in 0..3 { _ = say(edit session, "UNDO") }

  expect session == Session()
  expect_refusal(session, "UNDO", "There's nothing more to undo.")
}

test "UNDO goes back twenty commands" {
  var session = after(List.filled_by(25, i => "INGREDIENT 1 g spice {i}").join("\n"))
  for _ in 0..20 { expect say(edit session, "UNDO").starts_with("OK") }

  expect_refusal(session, "UNDO", "There's nothing more to undo.")
  expect session.dialogue.recipe.foods.size == 5
}

test "SCRIPT has just the lines that still count" {
  var session = after("INGREDIENT  3 eggs\nINGREDIENT 1 lemon\nUNDO\nTRACE")
  _ = say(edit session, "INGREDIENT salt")
  expect say(edit session, "SCRIPT") == """
      INGREDIENT 3 eggs
    OK Send these lines on a new connection to pick up from here.
    """
}

test "the name that SCRIPT adds to an answer counts toward its limit" {
  var session = after(butter_twice)
  session.script = "#".repeat(max_script_size - "MORE for butter".size)
  expect_refusal(
    session,
    "MORE",
    "This session is full. Shorten its SCRIPT, and send that on a new connection.",
  )
}
