// Parses the way a recipe mentions food, as in "250 g flour", "2 eggs" or "rest of the filling".
import unicode
import ./fraction { Fraction }
import ./measure { Quantity }
import ./reply { refusal }

const max_name_size = 80

// A share is a part of all that the recipe has of a food.
pub type Amount = unstated | rest | share(Fraction) | exactly(Quantity)

pub data Mention { amount: Amount, name: Text }

pub fn parse(text: Str) -> Mention {
  (amount, name) = split_amount(normalize(text))
  Mention { amount, name: check_name(name.trim_prefix("the ")) }
}

// Reads a name that has no amount, to look it up. It needn't be one that a food could have.
pub fn read_name(text: Str) -> Text { normalize(text).trim_prefix("the ") }

// Writes a count of one. It needs an x if the name would be read as part of the amount, as in "1 x
// cup cake".
pub fn one_of(name: Str) -> Text {
  plain = "1 {name}"
  if (parse(plain).name == name) catch _ { false } { plain } else { "1 x {name}" }
}

fn normalize(text: Str) -> Text { fraction.spell_out_signs(unicode.name_key(text)) }

// Returns the amount, and the text after it.
fn split_amount(text: Str) -> (Amount, Text) {
  if split_amount_in_words(text) is some((amount, name)) { return (amount, name) }

  number_size = text.bytes.skip(0, ascii_set("0123456789./ "))
  if number_size == 0 { return (:unstated, text) }

  number = parse_number(text[..number_size].trim())
  if food_of_share(text[number_size..]) is some(name) {
    // "1 of the eggs" could mean one egg or all of them.
    if not fraction.one.exceeds(number) {
      fail refusal("A share is less than 1, as in \"1/3 of eggs\". For a count, write \"2 eggs\".")
    }

    return (:share(number), name)
  }

  (word, rest) = text[number_size..].cut(' ')
  if measure.unit_named(word) is some(unit) {
    return (:exactly(Quantity { amount: number, unit }), (rest else "").trim_prefix("of "))
  }

  if not text[..number_size].ends_with(" ") and number_size < text.size {
    fail refusal("I don't know the unit \"{word}\". HELP lists the units.")
  }

  (:exactly(Quantity { amount: number, unit: :item }), text[number_size..].trim_prefix("x "))
}

// Does the same for an amount that has no number. Returns none if the text doesn't begin with one.
fn split_amount_in_words(text: Str) -> (Amount, Str)? {
  if text.trim_prefix("the ").strip_prefix("rest of ") is some(name) { return (:rest, name) }

  name = try food_of_share(try text.strip_prefix("half "))
  (:share(fraction.ratio(1, 2)), name)
}

// A number or "half" is a share if "of" or "the" comes next. Returns none if these words don't
// begin that way.
fn food_of_share(words: Str) -> Str? {
  match words.cut(' ') {
    ("of", name) => name else ""
    ("the", _) => words
    else => none
  }
}

// Reads a number that's more than 0.
fn parse_number(text: Str) -> Fraction {
  number = fraction.parse(text) else fail refusal("I can't read \"{text}\" as a number.")
  if number.is_zero() { fail refusal("An amount has to be more than 0.") }
  number
}

// A name has to be usable by itself, so it can't begin as an amount does.
fn check_name(name: Str) -> Text {
  first = name.char_list().first() else fail refusal("A food's name is missing.")
  if name.size > max_name_size {
    fail refusal("A name can have at most {max_name_size} bytes.")
  }

  if name.has(',') or name.has(':') or name.contains("->") {
    fail refusal("A name can't have a comma, a colon or an arrow in it.")
  }

  if not unicode.is_letter(first)
      or name.starts_with("the ")
      or split_amount_in_words(name) is not none {
    fail refusal("\"{name}\" can't be a name. Begin it with a letter, and not with an amount.")
  }

  name
}

// Returns true if one name is a regular plural of the other, as with "egg" and "eggs".
pub fn differ_by_plural(a: Str, b: Str) -> Bool { is_plural_of(a, b) or is_plural_of(b, a) }

pub fn is_plural_of(plural: Str, singular: Str) -> Bool {
  if plural.strip_prefix(singular) is some(ending) { return ending == "s" or ending == "es" }
  plural.strip_suffix("ies") is some(stem) and singular.strip_suffix("y") == stem
}
