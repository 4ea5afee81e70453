// Parses a line of the dialogue.
import ./reply { refusal }

pub type Command = help | quit

pub const help: List<Text> = ["HELP, QUIT"]

// Returns the line with single spaces between its words, or none for a blank line or a comment.
pub fn tidy(bytes: [u8]) -> Text? {
  text = bytes.utf8() else fail refusal("That line isn't UTF-8 text.")
  var spaced = ""
  for character in text.chars {
    if character.is_space() {
      spaced.push(' ')
    } else if character.is_unsafe_to_print() {
      fail refusal("That line has a control character in it.")
    } else {
      spaced.push_char(character)
    }
  }

  line = spaced.words().list().join(" ")
  if line.is_empty() or line.starts_with("#") { none } else { line }
}

// Parses a line that has been through `tidy`.
pub fn parse(line: Str) -> Command {
  (verb, rest) = line.cut(' ')
  match (verb.upper_ascii()[..], rest) {
    ("HELP", _) => :help
    ("QUIT", none) => :quit
    else => fail refusal("I don't understand that. HELP lists the commands.")
  }
}
