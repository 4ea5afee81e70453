// One stylist's dialogue. It takes lines and gives replies, and never touches the network.
import ./command { Change, Command }
import ./dialogue { Dialogue }
import ./reply { Reply }

pub type Session { dialogue: Dialogue = Dialogue() }

pub fn Session.new() -> Session { Session {} }

// Returns none for a blank line or a comment.
pub fn Session.respond(edit self, bytes: [u8]) -> Reply? {
  {
    line = try command.tidy(bytes)
    @run(command.parse(line))
  } catch refusal {
    reply.error(refusal.reason)
  }
}

fn Session.run(edit self, request: Command) -> Reply {
  match request {
    :change(change) => @change(change)
    :trace => @dialogue.trace()
    :help => reply.ok("Commands and names can be in any case.", command.help)
    :quit => reply.goodbye("Happy shooting.")
  }
}

fn Session.change(edit self, change: Change) -> Reply {
  var draft = copy @dialogue
  answer = draft.apply(change)
  @dialogue = draft
  answer
}
