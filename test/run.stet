// Checks the built server over real sockets. PROGRAM is its path, and PORT is a free port.
import exec
import net
import settings
import tasks

const max_line_size = 2_000

// Sends some lines and a QUIT on a new connection, and returns all that the server says.
fn converse(port: net.Port, lines: Str) -> Text {
  client = net.connect("127.0.0.1", port)
  (_, heard) = tasks.all(() => client.add("{lines}\nQUIT\n".bytes), () => read_all(client))
  heard
}

fn read_all(client: net.Conn) -> Text {
  var heard = List<u8>()
  while client.next() is some(bytes) { heard.extend(bytes) }
  heard.utf8_lossy()
}

fn expect_to_hear(heard: Str, wanted: Str) {
  if not heard.contains(wanted) {
    panic("didn't hear {wanted}, but ended {heard.last_bytes(300)}")
  }
}

fn check_many_stylists(port: net.Port) {
  _ = tasks.map_index(20, i => {
    heard = converse(
      port,
      "INGREDIENT 1 egg\nSTEP Fry: egg -> 1 omelet\nDONE\nSHOW omelet, {i} spares\nPLAN",
    )
    expect_to_hear(heard, "Shopping list\n    {i + 1} x egg:")
  })
}

fn spice(number: Int) -> Text { "spice {number.zero_pad(3)} ".pad_end(40, 'x') }

fn stage(number: Int) -> Text { "stage {number.zero_pad(3)} ".pad_end(80, 'x') }

// Returns a STEP with these inputs and outputs, and an action that fills the rest of the line.
fn longest_step(foods: Str) -> Text {
  ending = ":{foods}"
  "STEP Stir".pad_end(max_line_size - ending.size, 'r') + ending
}

// Gives each of 100 steps a size, which is seldom the next step's.
fn every_step_rounded() -> List<Text> {
  List.filled_by(100, step => "ROUND step {step + 1} to 1/{1 + step % 4}")
}

// 300 foods, and 100 steps with 30 inputs and a full line each. Every spice after its first use is
// used twice, and every food is shown with the most spares.
fn check_largest_recipe(port: net.Port, rounds: [Text]) {
  var lines = List.filled_by(199, i => "INGREDIENT 1 g {spice(i)}")
  lines.push("INGREDIENT 1 {stage(0)}")
  for step in 0..100 {
    inputs = List.filled_by(29, i => "1 g {spice((step * 29 + i) % 199)}").join(",")
    lines.push(longest_step("{inputs},{stage(step)}-> 1 {stage(step + 1)}"))
    for i in 0..29 {
      if step * 29 + i >= 199 { lines.push("MORE") }
    }
  }

  lines.append(["STEP Again: {stage(100)} -> extra", "INGREDIENT 1 extra", "DONE"])
  for i in 0..199 { lines.push("SHOW 1 g {spice(i)}, 1000 spares") }
  for i in 0..=100 { lines.push("SHOW {stage(i)}, 1000 spares") }
  lines.extend(rounds)
  lines.append(["TRACE", "SCRIPT", "PLAN"])

  heard = converse(port, lines.join("\n"))
  errors = heard.lines().filter(line => line.starts_with("ERR")).join("\n")
  if errors
      != "ERR A recipe can have at most 100 steps.\nERR A recipe can have at most 300 foods." {
    panic("wrong errors: {errors.first_bytes(300)}")
  }

  expect_to_hear(
    heard,
    "{101 * 1_001} x {stage(0)}: {100 * 1_001} to step 1, 1 to photograph, 1000 spare",
  )
  expect_to_hear(heard, "OK That puts 300 stages on the table together.\nBYE")
}

fn short_name(letter: Str, number: Int) -> Text { "{letter}{number.zero_pad(3)}".pad_end(25, 'x') }

// Every food is on all 20 tables, and every step runs for each of them with 30 inputs, a full line
// and long fractions. The script is nearly full, and the plan comes to over 9 MB, unless
// sizes shorten those fractions.
fn check_largest_shoot(port: net.Port, rounds: [Text], min_bytes: Int) {
  spices = List.filled_by(199, i => short_name("s", i))
  stages = List.filled_by(101, i => short_name("t", i))
  var lines = spices.map(name => "INGREDIENT 99 pinch {name}")
  lines.push("INGREDIENT 1 pinch {stages[0]}")
  for step in 0..100 {
    inputs = List.filled_by(29, i => "2pinch {spices[(step * 29 + i) % 199]}").join(",")
    lines.push(longest_step("{inputs},{stages[step]}->{stages[step + 1]}"))
  }

  lines.push("DONE")
  lines.append(spices.map(_ => "DISCARD"))
  shown = spices + stages[..100]
  for table in 1..=20 {
    lines.push("TABLE {table}")
    for name in shown { lines.push("SHOW {name},9 spare,reuse") }
    lines.push("SHOW 3333333333345/10000000000037 {stages[100]},9 spare,reuse")
  }

  lines.extend(rounds)
  heard = converse(port, lines.join("\n") + "\nPLAN")
  if heard.cut_text("\nERR ").1 is some(reason) { panic("refused: {reason.first_bytes(100)}") }
  expect_to_hear(heard, "\n    PHOTOGRAPH table 20\n")
  expect_to_hear(heard, "OK That puts 6,000 stages on 20 tables.\nBYE")

  // It's sent in parts, which must neither drop a line nor repeat one.
  sheet = heard.cut_text("  Shopping list\n").1 else ""
  per_table = 2 + 3 * 100 + 3 * 300 + 100  // Its own lines, steps, shots and made foods.
  if sheet.lines().size != 200 + 1 + 100 + 20 * per_table + 2 or sheet.size < min_bytes {
    panic("the plan has {sheet.lines().size} lines, and {sheet.size} bytes")
  }
}

// Step 1 makes 190 foods, and every later step is offered all of them by ADD. The DISCARD after
// each ADD is accepted only if the ADD was refused.
fn check_shoot_of_leftovers(port: net.Port) {
  mixtures = List.filled_by(190, i => "a{i}")
  var lines: List<Text> = ["INGREDIENT 100 g flour", "STEP Mix: flour -> {mixtures.join(", ")}"]
  for step in 2..=98 {
    if step == 2 {
      lines.push("STEP Stir: 1 batch of a0 -> m2")
    } else {
      lines.append(["EDIT", "STEP Stir: 1 batch of a0, m{step - 1} -> m{step}", "MORE"])
    }

    lines.push("DONE")
    for name in mixtures[1..] { lines.append(["ADD {step}", "DISCARD for {name}"]) }
  }

  for table in 1..=20 {
    lines.append(["TABLE {table}", "SHOW 3333333345/10000000037 of m98"])
  }

  heard = converse(port, lines.join("\n") + "\nPLAN")
  expect_to_hear(heard, "OK That puts 20 stages on 20 tables.\nBYE")
}

// ADD gets more into a step than one line can hold. Here each has a full line, long fractions and
// 30 foods, nearly all with the longest names. The script is nearly full, and the plan is over 12
// MB.
fn check_longest_plan(port: net.Port) {
  first = List.filled_by(15, i => stage(i))
  second = List.filled_by(14, i => stage(15 + i))
  var lines: List<Text> = [
    "INGREDIENT 1 g flour",
    "INGREDIENT 1 g sugar",
    "STEP Mix: flour -> {first.join(",")}",
    "STEP Mix: sugar -> {second.join(",")}",
  ]
  for step in 3..=100 {
    earlier = if step == 3 { "" } else { ",t{step - 1}" }
    if step > 3 { lines.push("EDIT") }
    lines.push(longest_step("1 {first[0]},1 {second[0]}{earlier}->t{step}"))
    if step > 3 { lines.append(["MORE", "MORE"]) }
    lines.push("DONE")
    for _ in 0..27 { lines.push("ADD {step}") }
  }

  for table in 1..=20 {
    lines.append(["TABLE {table}", "SHOW 7/100000000000000003 t100"])
  }

  heard = converse(port, lines.join("\n") + "\nSCRIPT\nPLAN")
  if heard.cut_text("\nERR ").1 is some(reason) { panic("refused: {reason.first_bytes(100)}") }
  expect_to_hear(heard, "OK That puts 20 stages on 20 tables.\nBYE")

  sheet = heard.cut_text("  Shopping list\n").1 else ""
  if sheet.size < 12_000_000 { panic("the plan has only {sheet.size} bytes") }
}

fn check_longest_session(port: net.Port) {
  shots = "SHOW egg\n".repeat(56_000)
  heard = converse(port, "INGREDIENT 1 egg\nSTEP Fry: egg -> 1 omelet\nDONE\n{shots}SCRIPT\nPLAN")
  expect_to_hear(heard, "ERR This session is full.")
  expect_to_hear(heard, "OK That puts 1 stage on the table together.\nBYE")
}

fn main() {
  program = Env.get("PROGRAM") else panic("PROGRAM isn't set")
  port = settings.port("PORT") else panic("PORT isn't set")
  command = exec.any_program(program, ["--listen", "127.0.0.1:{port}"])
  :started(server) = exec.start(command, exec.Start { output: :pipe, error: :inherit })
    else panic("the server didn't start")
  if Exec.stream(server, :output)?.next() is none { panic("the server didn't start") }

  check_many_stylists(port)
  check_largest_recipe(port, rounds: [])
  check_largest_recipe(port, every_step_rounded())
  check_largest_shoot(port, rounds: [], min_bytes: 9_000_000)
  check_largest_shoot(port, ["ROUND step 1 to 1/4"], min_bytes: 9_000_000)
  check_largest_shoot(port, every_step_rounded(), min_bytes: 6_000_000)
  check_shoot_of_leftovers(port)
  check_longest_plan(port)
  check_longest_session(port)

  if exec.stop(server, :term, 10s) is not :exited(0) { panic("the server didn't stop cleanly") }
}
