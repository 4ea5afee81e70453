// Parses a line of the dialogue, and writes the lines that a script keeps.
import ./fraction { Fraction }
import ./measure { Quantity }
import ./mention { Mention }
import ./recipe { max_inputs, NewFood, Recipe, too_many_inputs }
import ./reply { refusal }
import ./shot_list { max_tables, Spares, TableNumber }
import ./step_size { StepSize }

pub const max_line_size = 2_000

pub const too_long: Text = "A line can have at most {max_line_size} bytes."

// A step's position, and perhaps a food that it has to make, in case the steps have been moved.
pub data NamedStep { at: Size, making: Text? }

// An answer to one of the server's questions.
pub type Answer = more | use_rest | split(share: Fraction) | discard | serve | add_to(NamedStep)

pub type Inputs = List<Mention> where it.size <= max_inputs

// A command that changes the recipe, the shots or a step's size.
pub type Change =
  | ingredient(NewFood)
  | step(action: Text, inputs: Inputs, outputs: List<NewFood>)
  | done
  | reopen
  | choose_table(TableNumber)
  | show(stage: Mention, spares: Spares, is_reused: Bool)
  | drop(name: Text)
  | round(NamedStep, size: StepSize?)
  | answer(Answer, food: Text?)

pub fn Change.named_step(self) -> NamedStep? {
  match self {
    :round(step, _) | :answer(:add_to(step), _) => step
    else => none
  }
}

pub type Command = change(Change) | undo | plan | trace | script | help | quit

pub const help: List<Text> = [
  "To enter a recipe:",
  "  INGREDIENT 250 g flour   list something to buy; with no unit, it's a whole item",
  "  Units are g, kg, oz, lb, ml, l, tsp, tbsp, cup and pinch.",
  "  STEP Whisk: 2 eggs, 100 g sugar, 1/3 of cream, rest of milk, vanilla -> filling",
  "    A name by itself takes all of that food. After the arrow comes what the step makes:",
  "    a mixture (filling, or 600 g filling), or whole items (1 tart, or 3 yolks, 3 whites).",
  "  DONE                     account for what's unused, and go to shot mode",
  "  An answer to a question can name its food, as in SPLIT 1/2 for butter.",
  "  ADD and ROUND can name what their step makes, as in ADD 1 for salt, making dough.",
  "In shot mode:",
  "  SHOW slice, 2 spares     put a stage on the table; it can have an amount, as in a step",
  "  SHOW dough, reuse        get it back for later tables; this goes after any spares",
  "  DROP slice               take a stage off the table",
  "  TABLE 2                  choose a table, from 1 to {max_tables}; they're photographed in order",
  "  ROUND step 1 to 1/2      plan that step in multiples of 1, 1/2, 1/3 or 1/4 x the recipe",
  "  ROUND step 1 to any      plan it in any amount again",
  "  PLAN                     the shopping list, and what to make and set aside at each step",
  "  EDIT                     go back to add to the recipe",
  "At any time:",
  "  TRACE                    show where each food goes",
  "  UNDO                     take back the last command, with its questions",
  "  SCRIPT                   list the lines that rebuild your work, which isn't saved here",
  "  HELP, QUIT",
]

// Returns the line with single spaces between its words, or none for a blank line or a comment.
pub fn tidy(bytes: [u8]) -> Text? {
  text = bytes.utf8() else fail refusal("That line isn't UTF-8 text.")
  var spaced = ""
  for character in text.chars {
    if character.is_space() {
      spaced.push(' ')
    } else if character.is_unsafe_to_print() {
      fail refusal("That line has a control character in it.")
    } else {
      spaced.push_char(character)
    }
  }

  line = spaced.words().list().join(" ")
  if line.size > max_line_size { fail refusal(too_long) }
  if line.is_empty() or line.starts_with("#") { none } else { line }
}

// Parses a line that has been through `tidy`.
pub fn parse(line: Str) -> Command {
  (verb, rest) = line.cut(' ')
  match (verb.upper_ascii()[..], rest) {
    ("INGREDIENT", _) => :change(parse_ingredient(rest else ""))
    ("STEP", _) => :change(parse_step(rest else ""))
    ("DONE", none) => :change(:done)
    ("EDIT", none) => :change(:reopen)
    ("TABLE", _) => :change(:choose_table(parse_table_number(rest else "")))
    ("SHOW", _) => :change(parse_show(rest else ""))
    ("DROP", _) => :change(:drop(mention.parse(rest else "").name))
    ("ROUND", _) => :change(parse_round(rest else ""))
    ("PLAN", none) => :plan
    ("UNDO", none) => :undo
    ("SCRIPT", none) => :script
    ("TRACE", none) => :trace
    ("HELP", _) => :help
    ("QUIT", none) => :quit
    else => :change(
      parse_answer(line) else fail refusal("I don't understand that. HELP lists the commands.")
    )
  }
}

// ## The recipe

fn parse_ingredient(text: Str) -> Change {
  food = mention.parse(text)
  if food.amount is :exactly(quantity) and quantity.unit is not :batch {
    return :ingredient(NewFood { name: food.name, quantity })
  }

  fail refusal("Say how much to buy, as in 250 g flour, 3 eggs or 1 pinch of salt.")
}

fn parse_step(text: Str) -> Change {
  (before_arrow, after_arrow) = text.cut_text("->")
  (action, after_colon) = before_arrow.cut_last(':')
  if after_colon is some(taken) and after_arrow is some(made) and not action.is_blank() {
    inputs = taken.split(',').map(part => mention.parse(part))
    if inputs.size > max_inputs { fail too_many_inputs() }
    return :step(action.trim(), inputs, made.split(',').map(part => parse_output(part)))
  }

  fail refusal("Write a step like this: STEP Rub in: flour, 125 g butter -> dough")
}

fn parse_output(text: Str) -> NewFood {
  Mention { amount, name } = mention.parse(text)
  quantity = match amount {
    :unstated => Quantity { amount: fraction.one, unit: :batch }
    :exactly(stated)
      if stated.unit is not :batch and (stated.unit is not :item or stated.amount.is_whole()) =>
        stated
    else => fail refusal(
      "A step makes a mixture, as in dough or 500 g dough, or whole items, as in 1 tart."
    )
  }

  NewFood { name, quantity }
}

// ## Shots

fn parse_table_number(text: Str) -> TableNumber {
  if text.to_int() is some(number) and TableNumber.of(number) is some(valid) { return valid }
  fail refusal("Give a table's number, from 1 to {max_tables}, as in TABLE 2.")
}

fn parse_show(text: Str) -> Change {
  (before_last, last) = text.cut_last(',')
  is_reused = last is some(option) and is_reuse(option)
  (stage, after_comma) = (if is_reused { before_last } else { text }).cut(',')
  if after_comma is some(options) and options.split(',').any(option => is_reuse(option)) {
    fail refusal("Say reuse once, at the end, as in SHOW dough, 1 spare, reuse.")
  }

  spares = parse_spares(after_comma else "0 spares")
    else fail refusal("Ask for 0 to 1000 spares, as in SHOW slice, 2 spares.")
  :show(mention.parse(stage), spares, is_reused)
}

fn is_reuse(option: Str) -> Bool { option.trim().equals_no_case_ascii("reuse") }

fn parse_spares(text: Str) -> Spares? {
  match text.lower_ascii().words().list() {
    [count, "spare" | "spares"] => Spares.of(try count.to_int())
    else => none
  }
}

// ## Answers and ROUND
// A script has these in one form, with an answer's food and with what a numbered step makes, so
// that editing it can't move them to another. All that's written here has to be read back below.

// Returns the line that a script has for a change. One that's to have a name is written afresh,
// since the line that was typed may have no room for it.
pub fn Change.script_line(self, typed: Str, recipe: Recipe, food_in_question: Size?) -> Text {
  line = match self {
    :answer(answer, _) if food_in_question is some(food) =>
      "{answer.words()} for {recipe.foods[food].name}"
    :round(step, some(size)) => "ROUND step {step.at + 1} to {size}"
    :round(step, none) => "ROUND step {step.at + 1} to any"
    else => return typed
  }

  if @named_step() is some(step) and recipe.first_output(step.at) is some(output) {
    return "{line}, making {output.name}"
  }

  line
}

// Writes the part of an answer's line that comes before any name.
fn Answer.words(self) -> Text {
  match self {
    :more => "MORE"
    :use_rest => "REST"
    :split(share) => "SPLIT {share}"
    :discard => "DISCARD"
    :serve => "SERVE"
    :add_to(step) => "ADD {step.at + 1}"
  }
}

// Returns none if the line isn't an answer.
fn parse_answer(line: Str) -> Change? {
  (lowered, making) = cut_making(line.lower_ascii())
  (words, food) = cut_for(lowered)
  (verb, number) = words.cut(' ')

  // No other answer has a step to name.
  if making is not none and verb != "add" { return none }

  answer: Answer = match (verb, number) {
    ("more", none) => :more
    ("rest", none) => :use_rest
    ("split", _) => :split(parse_share(number else ""))
    ("discard", none) => :discard
    ("serve", none) => :serve
    ("add", _) =>
      :add_to(NamedStep { at: parse_step_number(number else "", example: "ADD 2"), making })
    else => return none
  }

  :answer(answer, food.map(name => mention.read_name(name)))
}

fn parse_round(text: Str) -> Change {
  example = "ROUND step 1 to 1/2"
  (lowered, making) = cut_making(text.lower_ascii())
  if lowered.strip_prefix("step ") is some(rest) and rest.cut_text(" to ") is (step, some(size)) {
    return :round(NamedStep { at: parse_step_number(step, example), making }, parse_step_size(size))
  }

  fail refusal("Give a step and its size, as in {example}.")
}

// Takes an ending such as ", making dough" off some text in lower case. Returns the rest, and the
// name.
fn cut_making(text: Str) -> (Text, Text?) {
  if text.cut_last(',') is (rest, some(ending))
      and ending.trim().strip_prefix("making ") is some(name) {
    return (rest.trim(), mention.read_name(name))
  }

  (text, none)
}

// Takes an ending such as " for milk" off some text in lower case. Returns the rest, and the name.
fn cut_for(text: Str) -> (Str, Str?) {
  // Any "for" after the first is part of the name, as in "MORE for butter for greasing".
  if text.cut_text(" for ") is (rest, some(name)) { return (rest, name) }

  // A name that's missing is read as an empty one, so the refusal says what the question is about.
  if text.strip_suffix(" for") is some(rest) { return (rest, "") }

  (text, none)
}

fn parse_share(text: Str) -> Fraction {
  if fraction.parse(fraction.spell_out_signs(text)) is some(share)
      and not share.is_zero()
      and fraction.one.exceeds(share) {
    return share
  }

  fail refusal("Give this step's share, between 0 and 1, as in SPLIT 1/2.")
}

// People count steps from 1, and the code counts from 0.
fn parse_step_number(text: Str, example: Str) -> Size {
  if text.to_int() is some(number) and number >= 1 and Size.of(number - 1) is some(step) {
    return step
  }

  fail refusal("Give a step's number, as in {example}.")
}

// Returns none for "any".
fn parse_step_size(text: Str) -> StepSize? {
  if text == "any" { return none }
  if fraction.parse(fraction.spell_out_signs(text)) is some(number)
      and StepSize.of(number) is some(size) {
    return size
  }

  fail refusal("A step's size is 1, 1/2, 1/3 or 1/4, or else any.")
}
