// Parses a line of the dialogue.
import ./measure { Quantity }
import ./mention
import ./reply { refusal }

// A command that changes the recipe or the shots.
pub type Change = | ingredient(name: Text, quantity: Quantity)

pub type Command = change(Change) | trace | help | quit

pub const help: List<Text> = [
  "To enter a recipe:",
  "  INGREDIENT 250 g flour   list something to buy; with no unit, it's a whole item",
  "  Units are g, kg, oz, lb, ml, l, tsp, tbsp, cup and pinch.",
  "At any time:",
  "  TRACE                    show where each food goes",
  "  HELP, QUIT",
]

// Returns the line with single spaces between its words, or none for a blank line or a comment.
pub fn tidy(bytes: [u8]) -> Text? {
  text = bytes.utf8() else fail refusal("That line isn't UTF-8 text.")
  var spaced = ""
  for character in text.chars {
    if character.is_space() {
      spaced.push(' ')
    } else if character.is_unsafe_to_print() {
      fail refusal("That line has a control character in it.")
    } else {
      spaced.push_char(character)
    }
  }

  line = spaced.words().list().join(" ")
  if line.is_empty() or line.starts_with("#") { none } else { line }
}

// Parses a line that has been through `tidy`.
pub fn parse(line: Str) -> Command {
  (verb, rest) = line.cut(' ')
  match (verb.upper_ascii()[..], rest) {
    ("INGREDIENT", _) => :change(parse_ingredient(rest else ""))
    ("TRACE", none) => :trace
    ("HELP", _) => :help
    ("QUIT", none) => :quit
    else => fail refusal("I don't understand that. HELP lists the commands.")
  }
}

fn parse_ingredient(text: Str) -> Change {
  food = mention.parse(text)
  if food.amount is :exactly(quantity) and quantity.unit is not :batch {
    return :ingredient(food.name, quantity)
  }

  fail refusal("Say how much to buy, as in 250 g flour, 3 eggs or 1 pinch of salt.")
}
