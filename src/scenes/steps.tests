// The steps that scenes share. A scene runs the real main on a simulated network, disk and clock.
import server/scenarios { close, kill, power_loss, set_disk_fault, start, write_bytes }
import ../main

// ## The server

// A random run names its boards by their positions.
const token_owners: List<Text> = [
  "operator", "top", "bottom", "muon", "spare", "fast", "slow", "a", "b", "c", "s", "t", "0", "1",
  "2", "3", "4",
]

pub fn token_of(name: Str) -> Text { "the-secret-token-of-{name}" }

// The operator has signed in, on the connection of that name.
pub fn with_server(scenario: fn()) {
  tokens = token_owners.map(name => "{name}:{token_of(name)}").join(",")
  scenarios.run(main.main, settings: ["--listen", "127.0.0.1:8090", "TOKENS={tokens}"], () => {
    sign_in("operator", "operator")
    scenario()
  })
}

pub type Crash = kill | power_loss

// The server starts again on a healthy disk, and the operator signs in. It's up to each board to
// reconnect.
pub fn restart_after(crash: Crash) {
  boards = status("BOARD")
  match crash {
    :kill => kill()
    :power_loss => power_loss()
  }

  for connection in ["physicist", "operator"] { close(connection) }
  set_disk_fault(:ok)
  start([])
  sign_in("operator", "operator")
  expect status("BOARD") == boards
}

// ## Runs

pub const short_trigger = "window=10 threshold=2 before=20 after=50"

// Each of these can follow it in START.
pub const three_boards = "top:detector:4 bottom:detector:4 muon:shield:2"
pub const a_and_b = "a:detector:4 b:detector:4"
pub const wide_a_and_b = "lead=30 tail=100 {a_and_b}"  // The span is 140 ns.

pub const start_run = "START {short_trigger} {three_boards}"

// The first run has begun, and `rest` is the end of its START. No board has connected.
pub fn with_run(rest: Str, scenario: fn()) {
  with_server(() => {
    expect send("operator", "START {short_trigger} {rest}") == "OK 1"
    scenario()
  })
}

pub fn with_three_streams(scenario: fn()) {
  with_run(three_boards, () => {
    for name in ["top", "bottom", "muon"] { expect connect_board(name) == "OK 0" }
    scenario()
  })
}

// ## Any client

// Sends lines on the named connection, which stays open. Returns the replies, with just the name of
// each error.
pub fn send(connection: Str, lines: Str) -> Text {
  replies = write_bytes(connection, "{lines}\n", 10s).bytes().utf8_lossy()
  replies.lines().map(line => without_reason(line)).join("\n")
}

fn without_reason(line: Str) -> Text {
  if line.words().list() is ["ERR", name, ..] { "ERR {name}" } else { line }
}

pub fn sign_in(connection: Str, name: Str) {
  expect send(connection, "AUTH {token_of(name)}") == "OK {name}"
}

// ## A board, whose connection has its name

// Connects a board to the first run. Returns the reply to its STREAM.
pub fn connect_board(name: Str) -> Text {
  sign_in(name, name)
  send(name, "STREAM 1")
}

pub fn reconnect_board(name: Str) -> Text {
  close(name)
  connect_board(name)
}

pub fn report(board: Str, records: Str, to: Int) {
  lines = if records.is_empty() { "UPTO {to}" } else { "{records}\nUPTO {to}" }
  expect send(board, lines) == "OK {to}"
}

pub fn first_report(board: Str, records: Str, to: Int) {
  expect connect_board(board) == "OK 0"
  report(board, records, to)
}

// These are the last boards that are active, so the first run ends.
pub fn leave(boards: [Str]) {
  for board in boards { expect send(board, "LEAVE") == "OK" }
  expect status("RUN").starts_with("RUN 1 ended ")
}

// ## The operator

pub fn mask(arguments: Str) -> Text { send("operator", "MASK 1 {arguments}") }

pub fn stop_run() {
  expect send("operator", "STOP 1") == "OK"
  expect status("RUN").starts_with("RUN 1 ended ")
}

// ## A physicist

// Returns the lines of the latest run's STATUS that begin with a word.
pub fn status(word: Str) -> Text {
  send("physicist", "STATUS").lines().filter(line => line.starts_with(word)).join("\n")
}

pub fn expect_events(events: [Str], run: Int = 1) {
  lines = send("physicist", "EVENTS {run}").lines()
  expect lines[0] == "OK {events.size}"
  expect lines[1..] == events
}

// The first run has come to these totals and events so far.
pub fn expect_outcome(time: Str, events: [Str], rejected: Int = 0) {
  expect status("TIME") == "TIME {time}"
  expect status("CANDIDATES") == "CANDIDATES accepted={events.size} rejected={rejected}"
  expect_events(events)
}
