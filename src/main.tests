// These tests run the real main on a simulated network and clock.
import tasks
import server/scenarios { checkpoint, send_sigterm, wait, write_bytes }

with scenarios

fn with_server(scenario: fn()) {
  scenarios.run(main, settings: ["--listen", "127.0.0.1:8090"], scenario)
}

// Sends text on the named connection, which stays open, and returns what arrives within a second.
fn send(connection: Str, text: Str) -> Text {
  write_bytes(connection, text, 1s).bytes().utf8_lossy()
}

fn connect(connection: Str) {
  expect send(connection, "") == "OK Recipe to Photo Prep. Enter a recipe, or ask for HELP.\n"
}

test "blank lines and comments get no reply, and QUIT closes the connection" {
  with_server(() => {
    connect("ann")
    response = write_bytes("ann", "\r\n  # a note\n quit \r\nHELP\n", 1s)
    expect response.bytes() == "BYE Happy shooting.\n"
    expect response.is_closed()
  })
}

test "the dialogue goes on after a bad line" {
  with_server(() => {
    connect("ann")
    expect send("ann", "BAKE\n") == "ERR I don't understand that. HELP lists the commands.\n"
    expect send("ann", "x".repeat(each(2_001, 9_000)) + "\n")
      == "ERR A line can have at most 2000 bytes.\n"
    expect send("ann", "HELP \u{1b}[2J\n") == "ERR That line has a control character in it.\n"
    expect write_bytes("ann", [0xff, '\n'], 1s).bytes() == "ERR That line isn't UTF-8 text.\n"
    expect send("ann", "QUIT\n") == "BYE Happy shooting.\n"
  })
}

test "no part of a line that's too long is taken for a command" {
  with_server(() => {
    connect("ann")
    expect send("ann", " ".repeat(each(3_997, 4_000, 8_000)) + "QUIT\nTRACE\n")
      == "ERR A line can have at most 2000 bytes.\nOK 0 foods in 0 steps.\n"
  })
}

test "SCRIPT's lines can be sent back as they are, even the longest" {
  with_server(() => {
    for name in ["ann", "later"] { connect(name) }
    step = "STEP {"r".repeat(1_980)}: egg -> omelet"
    expect step.size == 2_000
    replies = send("ann", "INGREDIENT 1 egg\n{step}\n")
    script = send("ann", "SCRIPT\n").lines().filter(line => line.starts_with("  "))
    expect send("later", script.join("\n") + "\n") == replies
    expect replies.contains("OK Step 1.")
  })
}

test "a browser's request is hung up on" {
  with_server(() => {
    connect("browser")
    response = write_bytes("browser", "POST / HTTP/1.1\r\n\r\nHELP\n", 1s)
    expect response.bytes().is_empty() and response.is_closed()
  })
}

test "a stylist can be away for almost two hours, and then gets her script" {
  with_server(() => {
    connect("ann")
    _ = send("ann", "INGREDIENT 3 eggs\n")
    wait(119m)
    expect send("ann", "") == ""
    wait(1m)
    expect send("ann", "") == "  INGREDIENT 3 eggs\nBYE You've been away too long.\n"
  })
}

test "a line has five minutes to arrive" {
  with_server(() => {
    connect("ann")
    _ = send("ann", "INGREDIENT 3 eggs\nINGREDIENT 1 lem")
    wait(290s)
    expect send("ann", "") == ""
    wait(10s)
    expect send("ann", "") == "  INGREDIENT 3 eggs\nBYE You've been away too long.\n"
  })
}

test "a shutdown doesn't wait for an idle client, and hands over her script" {
  with_server(() => {
    connect("ann")
    _ = send("ann", "INGREDIENT 3 eggs\n")
    since = checkpoint()
    send_sigterm()
    expect since.exit_codes() == [0]
    expect checkpoint().at - since.at < 3_000
    expect send("ann", "") == "  INGREDIENT 3 eggs\nBYE The server is shutting down.\n"
  })
}

test "a stylist gets her script at a shutdown, even partway through a line that's too long" {
  with_server(() => {
    connect("ann")
    _ = send("ann", "INGREDIENT 3 eggs\n" + "x".repeat(5_000))
    send_sigterm()
    expect send("ann", "") == "  INGREDIENT 3 eggs\nBYE The server is shutting down.\n"
  })
}

test "the server hands over the script before it hangs up, wherever the stylist has got to" {
  lines = ["INGREDIENT 3 eggs", "STEP Fry: 2 eggs -> 1 omelet", "DONE", "DISCARD", "SHOW omelet"]
  entered = lines[..each(0..=lines.size)]
  unfinished = "x".repeat(each(0, 1, 2_001, 4_000, 4_002, 50_000))
  is_shutdown = each(false, true)
  with_server(() => {
    connect("ann")
    for line in entered { _ = send("ann", "{line}\n") }

    expect send("ann", unfinished) == ""
    if is_shutdown { send_sigterm() } else { wait(2h) }

    script = entered.map(line => "  {line}\n").join("").replace("DISCARD", "DISCARD for eggs")
    why = if is_shutdown { "The server is shutting down." } else { "You've been away too long." }
    expect send("ann", "") == "{script}BYE {why}\n"
  })
}

test "stylists who work at once each have their own recipe" {
  with_server(() => {
    plans = simulate(only: [], () => tasks.map_index(3, i => {
      name = "stylist {i}"
      connect(name)
      for line in [
        "INGREDIENT {i + 1} eggs",
        "STEP Fry: eggs -> 1 omelet",
        "DONE",
        "SHOW omelet, 1 spare",
      ] {
        expect not send(name, "{line}\n").starts_with("ERR")
      }

      send(name, "PLAN\n")
    }))

    for i, plan in plans {
      expect plan.starts_with("  Shopping list\n    {2 * (i + 1)} x eggs:")
    }
  })
}
