// Random scripts, which are edited and sent back.
import random
import ./dialogue { Dialogue }
import ./helpers { after, say }
import ./model { Model }
import ./muddler { pick, round_at_random }
import ./session { Session }
import ./stylist

// Returns the name of the food that a line would be answering for, if there's a question.
fn Session.asks_about(self) -> Text? {
  match @dialogue.mode {
    :short(needs) => @dialogue.recipe.foods[needs[0].food].name
    :unused(food) => @dialogue.recipe.foods[food].name
    :entering | :shooting => none
  }
}

test "however a script is edited, each answer goes to its own food or is refused" (seed: u64) {
  var rng = random.new(seed), session = Session(), books = Model {}, meant_for = List<Text?>()
  for _ in 0..50 {
    line = stylist.next_line(edit rng, books)
    if line is :answer(_, some(_)) { continue }  // It's left to SCRIPT to name the foods.
    next = books.after(line) else continue
    meant_for.push(session.asks_about())
    _ = say(edit session, stylist.typed(edit rng, line, books))
    books = next
  }

  script = session.script_lines()
  expect script.size == meant_for.size
  var edited = Session()
  for at, line in script {
    // Some lines are left out, and some have larger amounts.
    if rng.below(15) == 0 { continue }
    sent = if rng.below(4) == 0 { line.replace("INGREDIENT ", "INGREDIENT 1") } else { line }
    asked = edited.asks_about()
    if not say(edit edited, sent).starts_with("ERR") { expect asked == meant_for[at] }
  }
}

// Says which foods each step takes and what size it has, going by its action and not its number.
fn Session.step_settings(self) -> Set<Text> {
  Dialogue { recipe, sizes, .. } = @dialogue
  var settings = Set.of(sizes.map((step, size) => "{recipe.steps[step].action} in {size}"))
  for food in recipe.foods {
    for portion in food.stock.portions {
      if portion.to is :step(step) {
        settings.add("{recipe.steps[step].action} takes {food.name}")
      }
    }
  }

  settings
}

test "however a script's steps are moved, ADD and ROUND go to their own or are refused" (
  seed: u64,
) {
  var rng = random.new(seed)
  count = 1 + rng.below(5)
  listed = List.filled_by(2 * count, at => "INGREDIENT 1 g spice {at}").join("\n")
  var steps = List.filled_by(count, step => {
    outputs = List.filled_by(
      1 + rng.below(3),
      at => "{pick(edit rng, ["", "6", "300 g"])} food {step}.{at}{pick(edit rng, ["", "s"])}",
    )
    "STEP Cook {step}: spice {step} -> {outputs.join(", ")}"
  })

  var original = after("{listed}\n{steps.join("\n")}\nDONE")
  while original.asks_about() is not none {
    _ = say(edit original, if rng.below(4) == 0 { "DISCARD" } else { "ADD {1 + rng.below(count)}" })
  }

  round_at_random(edit original, edit rng)
  expect after(original.script).dialogue == original.dialogue
  lines =
    original.script_lines().filter(line => line.starts_with("ADD") or line.starts_with("ROUND"))

  // The steps are shuffled, and some are left out. The lines are sent again after a refusal.
  rng.shuffle(edit steps)
  var edited = after("{listed}\n{steps[rng.below(count)..].join("\n")}\nDONE")
  loop {
    for line in lines { _ = say(edit edited, line) }

    expect original.step_settings().has_all(edited.step_settings())
    if edited.asks_about() is none { break }
    _ = say(edit edited, "DISCARD")
  }
}
