// One stylist's dialogue, and its history. It takes lines and gives replies, and never touches the
// network.
import ./command { Change }
import ./dialogue { Dialogue }
import ./reply { refusal, Reply }

const max_undos = 20
const max_script_size = 500_000

// How things stood before a command.
data Checkpoint { dialogue: Dialogue, script_size: Size }

pub type Session {
  pub readonly dialogue: Dialogue = Dialogue(),
  pub readonly script: Text = "",  // The lines that led to this dialogue.
  checkpoints: List<Checkpoint> = [],
}

pub fn Session.new() -> Session { Session {} }

pub fn Session.script_lines(self) -> List<Text> { @script.lines().map(line => "{line}") }

// Returns none for a blank line or a comment.
pub fn Session.respond(edit self, bytes: [u8]) -> Reply? {
  { @run(try command.tidy(bytes)) } catch refused { reply.error(refused.reason) }
}

fn Session.run(edit self, line: Str) -> Reply {
  // A line that's refused changes nothing.
  claim if fails { identical(self, old self) }

  match command.parse(line) {
    :change(change) =>
      @change(change, change.script_line(line, @dialogue.recipe, @dialogue.food_in_question()))
    :undo => @undo()
    :plan => @dialogue.plan()
    :trace => @dialogue.trace()
    :script =>
      reply.ok("Send these lines on a new connection to pick up from here.", @script_lines())
    :help => reply.ok("Commands and names can be in any case.", command.help)
    :quit => reply.goodbye("Happy shooting.")
  }
}

fn Session.change(edit self, change: Change, line: Str) -> Reply {
  if @script.size + line.size >= max_script_size {
    fail refusal("This session is full. Shorten its SCRIPT, and send that on a new connection.")
  }

  var draft = copy @dialogue
  response = draft.apply(change)
  before = replace(edit @dialogue, draft)

  // An answer is undone along with the command that raised its question.
  if change is not :answer(_, _) {
    if @checkpoints.size == max_undos { _ = @checkpoints.remove(0) }
    @checkpoints.push(Checkpoint { dialogue: before, script_size: @script.size })
  }

  @script.add("{line}\n")
  response
}

fn Session.undo(edit self) -> Reply {
  checkpoint = @checkpoints.pop() else fail refusal("There's nothing more to undo.")
  response = reply.ok("Took back: {@script[checkpoint.script_size..].cut('\n').0}")
  @script.truncate(checkpoint.script_size)
  @dialogue = checkpoint.dialogue
  response
}
