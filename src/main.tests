// These tests run the real main on a simulated network, disk and clock.
import tasks
import server/scenarios { checkpoint, close, power_loss, send_sigterm, start, write_bytes }

with scenarios

const start_run =
  "START window=10 threshold=2 before=20 after=50 top:detector:4 bottom:detector:4 muon:shield:2"

fn token_of(name: Str) -> Text { "the-secret-token-of-{name}" }

fn with_server(scenario: fn()) {
  owners = ["operator", "top", "bottom", "muon", "spare"]
  tokens = owners.map(name => "{name}:{token_of(name)}").join(",")
  scenarios.run(main, settings: ["--listen", "127.0.0.1:8090", "TOKENS={tokens}"], () => {
    sign_in("operator", "operator")
    scenario()
  })
}

fn sign_in(connection: Str, name: Str) {
  expect send(connection, "AUTH {token_of(name)}") == "OK {name}"
}

// Sends lines on the named connection, which stays open. Returns the replies, with just the name of
// each error.
fn send(connection: Str, lines: Str) -> Text {
  replies = write_bytes(connection, "{lines}\n", 10s).bytes().utf8_lossy()
  replies.lines().map(line => without_reason(line)).join("\n")
}

fn without_reason(line: Str) -> Text {
  if line.words().list() is ["ERR", name, ..] { "ERR {name}" } else { line }
}

// Connects a board to the first run, on a new connection. Returns the reply to its STREAM.
fn connect_board(name: Str) -> Text {
  sign_in(name, name)
  send(name, "STREAM 1")
}

fn reconnect_board(name: Str) -> Text {
  close(name)
  connect_board(name)
}

fn with_run(scenario: fn()) {
  with_server(() => {
    expect send("operator", start_run) == "OK 1"
    for name in ["top", "bottom", "muon"] { expect connect_board(name) == "OK 0" }
    scenario()
  })
}

// ## Starting

test "one run is open at a time, even after a power failure" {
  with_server(() => {
    expect send("operator", start_run) == "OK 1"
    expect send("operator", start_run) == "ERR running"

    power_loss()
    start([])
    sign_in("later", "operator")
    expect send("later", start_run) == "ERR running"
  })
}

test "when two clients start a run at once, only one succeeds" {
  with_server(() => {
    for i in 0..2 { sign_in("operator-{i}", "operator") }
    replies = simulate(only: [], () => tasks.map_index(2, i => send("operator-{i}", start_run)))
    expect replies.sorted() == ["ERR running", "OK 1"]
  })
}

test "a run that makes no sense is refused" {
  with_server(() => {
    for (arguments, rejection) in [
      ("window=0 threshold=2 before=0 after=0 top:detector:4", "bad"),
      ("window=9 threshold=1 before=0 after=0 top:detector:4", "bad"),
      ("window=9 threshold=2 before=-1 after=0 top:detector:4", "bad"),
      ("window=9 threshold=2 after=0 before=0 top:detector:4", "bad"),
      ("window=9 threshold=2 before=0 after=0 top:detector:257", "bad"),
      ("window=9 threshold=2 before=0 after=0 top:camera:4", "bad"),
      ("window=9 threshold=2 before=0 after=0 Top:detector:4", "bad"),
      ("window=9 threshold=2 before=0 after=0", "boards"),
      ("window=9 threshold=2 before=0 after=0 top:detector:4 top:shield:4", "boards"),
      ("window=9 threshold=5 before=0 after=0 top:detector:4 muon:shield:4", "boards"),
      ("window=9 threshold=2 before=0 after=0 tpo:detector:4", "tokenless"),
      ("window=9 threshold=2 before=0 after=0 operator:detector:4", "tokenless"),
    ] {
      expect send("operator", "START {arguments}") == "ERR {rejection}"
    }
  })
}

test "only the operator can start a run" {
  with_server(() => {
    expect send("stranger", start_run) == "ERR denied"
    sign_in("board", "top")
    expect send("board", start_run) == "ERR denied"
  })
}

// ## Reporting

test "a board resumes from its last confirmed report, even after a power failure" {
  with_run(() => {
    expect send("top", "PULSE 70 1 5\nBUSY 10 20\nUPTO 100\nUPTO 100\nPULSE 100 0 5")
      == "OK 100\nOK 100"
    expect reconnect_board("top") == "OK 100"

    power_loss()
    start([])
    expect reconnect_board("top") == "OK 100"
    expect reconnect_board("bottom") == "OK 0"
  })
}

test "a bad line discards its whole report, and closes the connection" {
  with_run(() => {
    expect send("top", "UPTO 100") == "OK 100"
    for (lines, rejection) in [
      ("PULSE 99 0 1", "outside"),
      ("PULSE 200 0 1", "outside"),
      ("PULSE 150 4 1", "channel"),
      ("PULSE 150 0", "bad"),
      ("PULSE 150 0 4294967296", "bad"),
      ("BUSY 99 150", "outside"),
      ("BUSY 150 201", "outside"),
      ("BUSY 150 150", "backward"),
      ("UPTO 99", "backward"),
      ("UPTO 1000000000000000001", "bad"),
      ("STREAM 1", "unknown"),
    ] {
      expect send("top", "{lines}\nUPTO 200\nUPTO 300") == "ERR {rejection}"
      expect reconnect_board("top") == "OK 100"
    }
  })
}

test "when two connections report the same time for a board, only one counts" {
  with_run(() => {
    sign_in("twin", "top")
    expect send("twin", "STREAM 1") == "OK 0"
    replies = simulate(only: [], () => tasks.map(["top", "twin"], name => send(name, "UPTO 50")))
    expect replies.sorted() == ["ERR stale", "OK 50"]
  })
}

test "only a run's own boards can report to it" {
  with_run(() => {
    expect send("stranger", "STREAM 1") == "ERR denied"
    expect send("stranger", "UPTO 5") == "ERR unknown"
    expect send("operator", "STREAM 1") == "ERR denied"
    expect connect_board("spare") == "ERR missing"
    sign_in("early", "top")
    expect send("early", "STREAM 2") == "ERR missing"
  })
}

// ## Connections

test "a wrong token closes the connection" {
  with_server(() => {
    reply = write_bytes("stranger", "AUTH guess\nAUTH {token_of("operator")}\n", 10s)
    expect reply.bytes() == "ERR token that token isn't known\n"
    expect reply.is_closed()
  })
}

test "a line that isn't a command closes the connection, and the lines after it aren't run" {
  with_server(() => {
    reply = write_bytes("stranger", "HELLO\nAUTH {token_of("operator")}\n{start_run}\n", 1s)
    expect reply.bytes() == "ERR unknown that isn't a command here\n"
    expect reply.is_closed()
    expect send("operator", start_run) == "OK 1"
  })
}

test "a shutdown doesn't wait for an idle client" {
  with_server(() => {
    expect send("operator", start_run) == "OK 1"
    since = checkpoint()
    send_sigterm()
    expect since.exit_codes() == [0]
    elapsed_ms = checkpoint().at - since.at
    expect elapsed_ms < 1000
  })
}
