// What the server says. A reply is some indented lines, and then one that begins with a status.

pub table Status | word: Str {
  ok             | "OK"
  question       | "ASK"
  error          | "ERR"
  goodbye        | "BYE"
}

pub data Reply { status: Status, summary: Text, details: List<Text> = [] }

// A failure that tells the stylist why her line wasn't accepted.
pub data Refusal { reason: Text }

pub fn refusal(take reason: Text) -> Refusal { Refusal { reason } }

pub fn not_a_choice() -> Refusal { refusal("That isn't one of the choices.") }

pub fn ok(take summary: Text, take details: List<Text> = []) -> Reply {
  Reply { status: :ok, summary, details }
}

pub fn question(take summary: Text, take choices: List<Text>) -> Reply {
  Reply { status: :question, summary, details: choices }
}

pub fn error(take summary: Text) -> Reply { Reply { status: :error, summary } }

pub fn goodbye(take summary: Text) -> Reply { Reply { status: :goodbye, summary } }

pub fn indent(details: [Text]) -> Text { details.map(line => "  {line}\n").join("") }

// Leaves out this many of the first details.
pub fn Reply.lines(self, after: Size = 0) -> Text {
  indent(@details[after..]) + "{@status.word} {@summary}\n"
}

expect ok("Two things.", ["one", "two"]).lines() == "  one\n  two\nOK Two things.\n"
