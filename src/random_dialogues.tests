// Random lines in every mode, and random dialogues against a plain model.
import random
import ./dialogue { Dialogue }
import ./fraction
import ./helpers { after, cooked_plan, say }
import ./model { Model }
import ./rational { exact, number }
import ./samples { butter_twice, custard, pantry, tart }
import ./session { Session }
import ./stylist

test "no line panics, in any mode" (verb: u8, text: Text) {
  verbs = [
    "",
    "INGREDIENT",
    "STEP Mix:",
    "SHOW",
    "DROP",
    "SPLIT",
    "ADD",
    "TABLE",
    "SHOW tart,",
    "ROUND",
    "ROUND step",
    "ROUND step 1 to",
    "ROUND step 1 to 1, making",
    "ADD 2, making",
  ]
  var session = after(each(pantry, butter_twice, "{custard}\nDONE", tart))
  _ = say(edit session, "{verbs[verb % 14]} {text}")
}

// ## The dialogue against a model

fn expect_same_books(session: Session, expected: Model) {
  Dialogue { recipe, tables, chosen, sizes, mode } = session.dialogue
  expect (recipe.steps.size, recipe.foods.size) == (expected.steps, expected.foods.size)
  for at, food in recipe.foods {
    sent = Map.of(food.stock.portions, portion => (portion.to, exact(portion.amount)))
    expect sent.size == food.stock.portions.size
    expect expected.foods[at] == model.Food {
      unit: food.unit,
      total: exact(food.stock.total),
      is_plural: food.name.ends_with("s"),
      source: food.source,
      sent,
    }
  }

  var shots = Map<(Int, Size), model.Shot>()
  for table in tables {
    for food, shot in table.shots {
      shots[(table.number, food)] = model.Shot {
        amount: exact(shot.amount),
        spares: shot.spares,
        is_reused: shot.is_reused,
      }
    }
  }

  expect expected.shots == shots and expected.chosen == chosen
  expect expected.sizes == Map.of_pairs(sizes.map((step, size) => (Int(step), exact(size))))
  expect (mode is :shooting) == (expected.is_done and expected.question() is none)
}

// Returns how the last line of a reply should begin.
fn expected_status(expected: Model) -> Text {
  (opening, at, amount) = match expected.question() {
    none => return "OK "
    some(:unused(food, left)) => ("Unused: what happens to", food, left)
    some(:short(food, wanted)) if expected.foods[food].sent.is_empty() =>
      ("Not enough: this step wants", food, wanted)
    some(:short(food, wanted)) => ("Used twice: this step wants", food, wanted)
  }

  shown = fraction.parse("{amount}") else panic("{amount} doesn't fit")
  asked = expected.foods[at]
  "ASK {opening} {asked.unit.show_of(shown, stylist.name_of(at, asked.is_plural))}"
}

// Returns how each of a question's choices should begin. They're the answers that the model would
// accept. A share can only be too large or too small, so it tries one at each extreme.
fn expected_choices(expected: Model) -> List<Text> {
  is_made = expected.question() is some(:short(food, _)) and expected.foods[food].source is not none
  sliver = number(1, Int.max_value())
  can_split = [sliver, number(1).sub(sliver)].any(share => expected.accepts(:split(share)))
  answers: List<(model.Answer, Text)> = [
    (:more, if is_made { "MORE       make" } else { "MORE       buy" }),
    (:split(number(1, 2)), "SPLIT"),
    (:use_rest, "REST"),
    (:discard, "DISCARD"),
    (:serve, "SERVE"),
  ]
  var choices = answers
    .filter(pair => if pair.0 is :split(_) { can_split } else { expected.accepts(pair.0) })
    .map(pair => pair.1)
  steps = List
    .filled_by(expected.steps, at => at)
    .filter(step => expected.accepts(:add_to(step, making: none)))
  if steps.first() is some(first) and steps.last() is some(last) {
    choices.push("ADD n      put it into step n, from {first + 1} to {last + 1}")
  }

  choices + ["UNDO"]
}

fn expect_reply(response: Str, expected: Model) {
  lines = response.lines()
  expect lines[lines.size - 1].starts_with(expected_status(expected))
  if expected.question() is none { return }

  // Above the choices is what the last answer changed.
  offered = lines[..lines.size - 1].filter(line => not line.starts_with("  Now "))
  choices = expected_choices(expected)
  expect offered.size == choices.size
  for at, choice in choices { expect offered[at].starts_with("  {choice}") }
}

test "every line, question and answer does what a plain model does" (seed: u64) {
  var rng = random.new(seed), session = Session(), expected = Model {}, past = List<Model>()
  for _ in 0..70 {
    if rng.below(25) == 0 and past.pop() is some(earlier) {
      expect say(edit session, "UNDO").starts_with("OK")
      expected = earlier
    }

    line = stylist.next_line(edit rng, expected)
    response = say(edit session, stylist.typed(edit rng, line, expected))
    if expected.after(line) is some(next) {
      expect_reply(response, next)
      if line is not :answer(_, _) { past.push(expected) }
      expected = next
      if line is :show(_, _, _) { _ = cooked_plan(session) }
    } else {
      expect response.starts_with("ERR ")
    }

    expect_same_books(session, expected)
  }
}
