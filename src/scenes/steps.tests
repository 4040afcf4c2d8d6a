// The steps that scenes share. A scene runs the real main on a simulated network, disk and clock.
import server/scenarios { close, kill, start, write_bytes }
import ../main

// ## The server

// A random run names its boards by their positions.
const token_owners: List<Text> = [
  "operator", "top", "bottom", "muon", "spare", "fast", "slow", "a", "b", "c", "s", "t", "0", "1",
  "2", "3", "4",
]

pub fn token_of(name: Str) -> Text { "the-secret-token-of-{name}" }

// The operator has signed in, on the connection of that name.
pub fn with_server(scenario: fn()) {
  tokens = token_owners.map(name => "{name}:{token_of(name)}").join(",")
  scenarios.run(main.main, settings: ["--listen", "127.0.0.1:8090", "TOKENS={tokens}"], () => {
    sign_in("operator", "operator")
    scenario()
  })
}

pub fn kill_and_restart() {
  boards = status("BOARD")
  kill()
  for connection in ["physicist", "operator"] { close(connection) }
  start([])
  sign_in("operator", "operator")
  expect status("BOARD") == boards
}

// ## Any client

// Sends lines on the named connection, which stays open. Returns the replies, with just the name of
// each error.
pub fn send(connection: Str, lines: Str) -> Text {
  replies = write_bytes(connection, "{lines}\n", 10s).bytes().utf8_lossy()
  replies.lines().map(line => without_reason(line)).join("\n")
}

fn without_reason(line: Str) -> Text {
  if line.words().list() is ["ERR", name, ..] { "ERR {name}" } else { line }
}

pub fn sign_in(connection: Str, name: Str) {
  expect send(connection, "AUTH {token_of(name)}") == "OK {name}"
}

// ## A board, whose connection has its name

// Connects a board to the first run. Returns the reply to its STREAM.
pub fn connect_board(name: Str) -> Text {
  sign_in(name, name)
  send(name, "STREAM 1")
}

pub fn reconnect_board(name: Str) -> Text {
  close(name)
  connect_board(name)
}

pub fn report(board: Str, records: Str, to: Int) {
  lines = if records.is_empty() { "UPTO {to}" } else { "{records}\nUPTO {to}" }
  expect send(board, lines) == "OK {to}"
}

pub fn first_report(board: Str, records: Str, to: Int) {
  expect connect_board(board) == "OK 0"
  report(board, records, to)
}

// These are the last boards that are active, so the run ends.
pub fn leave(boards: [Str]) {
  for board in boards { expect send(board, "LEAVE") == "OK" }
  expect status("RUN").contains(" ended ")
}

// ## The operator

pub fn mask(arguments: Str) -> Text { send("operator", "MASK 1 {arguments}") }

pub fn stop_run() {
  expect send("operator", "STOP 1") == "OK"
  expect status("RUN").starts_with("RUN 1 ended ")
}

// ## A physicist

// Returns the lines of the latest run's STATUS that begin with a word.
pub fn status(word: Str) -> Text {
  send("physicist", "STATUS").lines().filter(line => line.starts_with(word)).join("\n")
}

// The first run has come to these totals and events so far.
pub fn expect_outcome(time: Str, events: [Str], rejected: Int = 0) {
  expect status("TIME") == "TIME {time}"
  expect status("CANDIDATES") == "CANDIDATES accepted={events.size} rejected={rejected}"
  expect send("physicist", "EVENTS 1").lines()[1..] == events
}
