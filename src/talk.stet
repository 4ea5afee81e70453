// Handles one connection. Each has a session of its own, and they share nothing.
import net
import tasks
import server/listener
import ./command
import ./reply { Reply }
import ./session { Session }

// A line's limit leaves out spare spaces, so that SCRIPT's indented lines can be sent back.
const max_read_size = 2 * command.max_line_size
const max_memory = 32 << 20  // Enough for the largest shoot, its plan and the copies for UNDO.
const lines_per_send = 500

pub const options: listener.Options = listener.Options {
  idle_timeout: 2h,  // A person is typing, and may be called away to the kitchen.
  request_read_timeout: 5m,
  shutdown_timeout: 4s,
  limits: tasks.Limits { cpu: :per_slice(10s), memory: max_memory },
  memory_per_connection: max_memory,
}

pub fn handle_connection(edit connection: listener.Connection) {
  var session = Session()
  converse(edit connection, edit session) catch reason {
    // Her work is about to be dropped, so she gets its script ahead of the goodbye.
    if reason is :idle | :draining {
      connection.send(reply.indent(session.script_lines()))
      connection.flush()
      connection.mark_idle()
    }

    fail reason
  }
}

// Replies to each line, until the stylist quits.
fn converse(edit connection: listener.Connection, edit session: Session) {
  connection.send(reply.ok("Recipe to Photo Prep. Enter a recipe, or ask for HELP.").lines())
  loop {
    connection.mark_idle()  // A shutdown doesn't wait for a connection that is between requests.
    line = next_line(edit connection) else {
      connection.send(reply.error(command.too_long).lines())
      continue
    }

    // A bad line leaves the connection open, since a typo shouldn't cost the stylist her recipe.
    // A client that speaks another protocol can reach only its own session.
    response = session.respond(line) else continue
    send_reply(edit connection, response)
    if response.status is :goodbye { return }
  }
}

// A plan of many tables can run to megabytes, so it's sent in parts and isn't copied whole.
fn send_reply(edit connection: listener.Connection, response: Reply) {
  var sent = 0
  while response.details.size - sent > lines_per_send {
    connection.send(reply.indent(response.details[sent..sent + lines_per_send]))
    sent += lines_per_send
  }

  connection.send(response.lines(after: sent))
}

// Returns none for a line that's too long, once it has ended. This avoids `skip_line`, because
// nothing more can be sent if a timeout or a shutdown interrupts that.
fn next_line(edit connection: listener.Connection) -> List<u8>? {
  var is_too_long = false
  loop {
    line = connection.read_line(max_read_size) catch :too_long {
      connection.skip(max_read_size)
      is_too_long = true
      continue
    }

    return if is_too_long { none } else { line }
  }
}

pub fn send_goodbye(socket: net.Conn, reason: listener.EndReason) {
  why = match reason {
    :full => "The server is full. Try again later."
    :idle => "You've been away too long."
    :draining => "The server is shutting down."
    :too_long | :stopped(_) | :closed | :aborted => return
  }

  _ = Net.write(socket, reply.goodbye(why).lines())
}
