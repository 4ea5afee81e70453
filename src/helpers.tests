// How the tests talk to a session.
import ./cook
import ./dialogue { Dialogue }
import ./session { Session }
import ./several_tables_cook

// Sends a line, and returns the reply.
pub fn say(edit session: Session, line: Str) -> Text {
  (session.respond(line)?.lines() else "").trim_end()
}

// Returns the reply that a line would get.
pub fn reply_to(take session: Session, line: Str) -> Text { say(edit session, line) }

// Returns a session that has accepted some lines, and then any more that are separated by
// semicolons.
pub fn after(lines: Str, more: Str = "") -> Session {
  var session = Session()
  for line in lines.lines() + more.split(';').list() {
    response = say(edit session, line)
    if response.starts_with("ERR") { panic("{line}: {response}") }
  }

  session
}

// Expects a line to be refused, and to change nothing.
pub fn expect_refusal(session: Session, line: Str, reason: Str) {
  var tried = copy session
  expect say(edit tried, line) == "ERR {reason}"
  expect tried == session
}

// Returns the reply to PLAN, once a model cook has followed it.
pub fn cooked_plan(session: Session) -> Text {
  sheet = reply_to(session, "PLAN")
  Dialogue { recipe, sizes, .. } = session.dialogue
  match session.dialogue.tables_with_shots() {
    [only] => cook.expect_sheet_lays_table(recipe, only.shots, sizes, sheet)
    tables => several_tables_cook.expect_sheet_lays_tables(recipe, tables, sizes, sheet)
  }

  sheet
}

pub fn plan_for(lines: Str, more: Str = "") -> Text { cooked_plan(after(lines, more)) }
