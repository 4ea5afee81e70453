// Checks the built server over real sockets. PROGRAM is its path, and PORT is a free port.
import exec
import net
import settings

// Sends some lines and a QUIT on a new connection, and returns all that the server says.
fn converse(port: net.Port, lines: Str) -> Text {
  client = net.connect("127.0.0.1", port)
  client.add("{lines}\nQUIT\n".bytes)
  var heard = List<u8>()
  while client.next() is some(bytes) { heard.extend(bytes) }
  heard.utf8_lossy()
}

fn main() {
  program = Env.get("PROGRAM") else panic("PROGRAM isn't set")
  port = settings.port("PORT") else panic("PORT isn't set")
  command = exec.any_program(program, ["--listen", "127.0.0.1:{port}"])
  :started(server) = exec.start(command, exec.Start { output: :pipe, error: :inherit })
    else panic("the server didn't start")
  if Exec.stream(server, :output)?.next() is none { panic("the server didn't start") }

  if not converse(port, "HELP").ends_with("BYE Happy shooting.\n") { panic("no goodbye") }

  if exec.stop(server, :term, 10s) is not :exited(0) { panic("the server didn't stop cleanly") }
}
