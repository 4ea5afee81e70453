// A stylist who muddles through to shot mode, to make random recipes for the model cooks. Unlike
// the one in stylist.tests, she goes by the server's replies, and needs no model. So she can mix
// units, and every recipe of hers is finished.
import random { Rng }
import ./cook
import ./helpers { after, say }
import ./samples { pantry }
import ./session { Session }

pub fn pick(edit rng: Rng, options: [Str]) -> Text { options[rng.below(options.size)] }

pub fn any_food(edit rng: Rng, session: Session) -> Text {
  foods = session.dialogue.recipe.foods
  amount = pick(edit rng, ["", "", "1/2 of", "2/3 of", "rest of", "1/4 batch", "1", "50 g"])
  "{amount} {foods[rng.below(foods.size)].name}"
}

// Sends a line, and then answers at random until there are no more questions. Many of these lines
// are refused, as a real stylist's would be.
pub fn muddle_through(edit session: Session, edit rng: Rng, first_line: Str) {
  var line: Text = first_line
  loop {
    before = copy session
    response = say(edit session, line)
    cook.expect_decimals(response)
    if response.starts_with("ERR") { expect session == before }
    line = match session.dialogue.mode {
      :short(_) => pick(edit rng, ["MORE", "MORE", "REST", "SPLIT 1/2", "SPLIT 1/3", "UNDO"])
      :unused(_) => pick(edit rng, ["DISCARD", "SERVE", "ADD 1", "ADD 3", "ADD 5"])
      :entering | :shooting => return
    }
  }
}

// Returns a session that's in shot mode.
pub fn any_recipe(edit rng: Rng) -> Session {
  var session = after(pantry, "STEP Chop: 1/2 of butter -> cubes")
  for step in 0..10 {
    inputs = List.filled_by(1 + rng.below(3), _ => any_food(edit rng, session))
    outputs = List.filled_by(
      1 + rng.below(2),
      at => "{pick(edit rng, ["", "", "1", "4", "6", "300 g"])} food {step}.{at}",
    )
    muddle_through(edit session, edit rng, "STEP Cook: {inputs.join(",")} -> {outputs.join(",")}")
  }

  muddle_through(edit session, edit rng, "DONE")
  cook.expect_decimals(say(edit session, "TRACE"))
  session
}

pub fn round_at_random(edit session: Session, edit rng: Rng) {
  for step in 1..=session.dialogue.recipe.steps.size {
    size = pick(edit rng, ["1", "1/2", "1/3", "1/4", "any", "any"])
    expect say(edit session, "ROUND step {step} to {size}").starts_with("OK")
  }
}
