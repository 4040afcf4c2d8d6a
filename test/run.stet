// Runs the built server on real sockets, at the largest sizes that it allows. Tests of behavior,
// races and failures go in src/scenes/.
//
// This runs in an empty folder, with the program's path in PROGRAM and a free port in PORT.
import exec
import net
import settings
import tasks
import unix
import server/listener { Connection }

const max_boards = 128
const max_records = 100_000
const max_per_slot = 250_000

fn name_of(board: Int) -> Text { "board-{board.zero_pad(26)}" }

fn token_of(name: Str) -> Text { "the-secret-token-of-{name}" }

fn token_owners() -> List<Text> {
  List.filled_by(max_boards, board => name_of(board)) + ["operator"]
}

fn free_port() -> net.Port { settings.port("PORT") else panic("PORT isn't set") }

fn start_server(more_env: List<exec.Variable> = []) -> exec.Child {
  program = Env.get("PROGRAM") else panic("PROGRAM isn't set")
  tokens = token_owners().map(name => "{name}:{token_of(name)}").join(",")
  command = exec.any_program(program, ["--listen", "127.0.0.1:{free_port()}"])
  start = exec.Start {
    output: :pipe,
    error: :inherit,
    env: more_env + [exec.Variable { name: "TOKENS", value: tokens }],
  }

  :started(server) = exec.start(command, start) else panic("the server didn't start")
  if Exec.stream(server, :output)?.next() is none { panic("the server didn't start") }
  server
}

fn with_client(name: Str, talk: fn(edit Connection) fails listener.EndReason) {
  socket = net.connect("127.0.0.1", free_port())
  var client = listener.wrap_outgoing(socket.id(), 60s)
  ask(edit client, "AUTH {token_of(name)}", "OK {name}")
  talk(edit client)
}

fn receive(edit client: Connection) -> Text { client.read_line(64 << 20).utf8_lossy() }

fn check(actual: Str, expected: Str) {
  if actual != expected {
    panic("expected {expected.first_bytes(200)}, got {actual.first_bytes(200)}")
  }
}

fn ask(edit client: Connection, lines: Str, expected: Str) {
  client.send("{lines}\n")
  check(receive(edit client), expected)
}

fn list(edit client: Connection, request: Str) -> List<Text> {
  client.send("{request}\n")
  count = receive(edit client).trim_prefix("OK ").to_int() else panic("{request} was refused")
  List.filled_by(count, _ => receive(edit client))
}

fn start_run(run: Int, window: Int, board_count: Int, lead_and_tail: Str = "") {
  boards = List.filled_by(board_count, board => "{name_of(board)}:detector:256").join(" ")
  with_client("operator", client => {
    trigger = "window={window} threshold=2 before=0 after=0 {lead_and_tail}"
    ask(edit client, "START {trigger} {boards}", "OK {run}")
  })
}

// Sends a board's only report, and leaves.
fn report(run: Int, board: Int, records: Str, to: Int) {
  with_client(name_of(board), client => {
    ask(edit client, "STREAM {run}", "OK 0")
    ask(edit client, "{records}UPTO {to}", "OK {to}")
    ask(edit client, "LEAVE", "OK")
  })
}

// Returns the run's TIME line, once it has ended.
fn final_times(edit client: Connection, run: Int) -> Text {
  for _ in 0..600 {
    status = list(edit client, "STATUS {run}")
    if status[0].contains(" ended ") { return status[1] }
    _ = tasks.sleep(100ms)
  }

  panic("the run didn't end")
}

// Two boards send the largest report. The server is killed with a backlog, and settles it
// afterward.
fn report_many_events() {
  start_run(1, window: 5, board_count: 2)
  for board in 0..2 {
    pulses = List.filled_by(max_records, i => "PULSE {10 * i + board} 7 {i}\n").join("")
    report(1, board, pulses, 10 * max_records)
  }
}

fn read_many_events(edit client: Connection) {
  // Each event holds off 4 ns, and the last 4 ns are too short for a window.
  times = "TIME length=1000000 live=599996 dead=400004 veto=0 blind=4 holdoff=400000"
  check(final_times(edit client, 1), times)

  var count = 0
  loop {
    page = list(edit client, "EVENTS 1 {count}")
    if page.is_empty() { break }
    for line in page {
      time = 10 * count
      pulses = "{name_of(0)}:7:{time}:{count} {name_of(1)}:7:{time + 1}:{count}"
      check(line, "EVENT {count + 1} {time} {pulses}")
      count += 1
    }
  }

  check("{count}", "{max_records}")
}

// The most boards report an hour at once, and each fills its quota on both sides of a slot's edge.
fn try_largest_event() {
  (window, share, edge) = (1_000_000_000, max_per_slot / max_boards, 3_598_000_000_000)
  start_run(2, window, max_boards)
  pulses = "PULSE {edge - 1} 255 4294967295\nPULSE {edge} 255 4294967295\n".repeat(share)
  _ = tasks.map_index(max_boards, board => report(2, board, pulses, edge + 2 * window))
  with_client("operator", client => {
    _ = final_times(edit client, 2)
    [event] = list(edit client, "EVENTS 2") else panic("there should be one event")
    check("{event.count(":4294967295")}", "{2 * share * max_boards}")
  })
}

// The same with the longest span, whose slots meet at 3 s. A rejected candidate at 0.5 s holds the
// search off until 3.5 s, so one slot's quota is in the event's lead, and the other's in its tail.
fn try_largest_span() {
  (second, share) = (1_000_000_000, max_per_slot / max_boards)
  (early, time) = (second / 2, 3 * second + second / 2)
  start_run(3, second, max_boards, "lead={second} tail={second}")
  pulses = "PULSE {early} 0 1\n"
    + "PULSE {time - second} 255 4294967295\n".repeat(share - 1)
    + "PULSE {time} 255 4294967295\n"
    + "PULSE {time + 2 * second - 1} 255 4294967295\n".repeat(share - 1)
  _ = tasks.map_index(max_boards, board => report(3, board, pulses, time + 2 * second))
  with_client("operator", client => {
    _ = final_times(edit client, 3)
    [event] = list(edit client, "EVENTS 3") else panic("there should be one event")
    check(event.first_bytes(19), "EVENT 1 {time} ")
    check("{event.count(":4294967295")}", "{(2 * share - 1) * max_boards}")
  })
}

// Every channel of the most boards is masked, after one board has sent the largest report. Just
// its first pair of pulses is before the masks.
fn try_most_masks() {
  start_run(4, window: 5, board_count: max_boards)
  pulses = List.filled_by(max_records, i => "PULSE {10 * (i / 2)} {i % 256} 1\n").join("")
  report(4, 0, pulses, 10 * max_records)
  _ = tasks.map_index(max_boards, board => with_client("operator", client => {
    for channel in 0..256 {
      ask(edit client, "MASK 4 {name_of(board)} {channel} 10", "OK")
    }
  }))

  _ = tasks.map_index(max_boards - 1, board => report(4, board + 1, "", 10 * max_records))
  with_client("operator", client => {
    times = "TIME length=1000000 live=2 dead=999998 veto=0 blind=999994 holdoff=4"
    check(final_times(edit client, 4), times)
    masks = List.filled_by(256, channel => "{channel}@10").join(",")
    boards = List.filled_by(max_boards, board => {
      "BOARD {name_of(board)}:detector:256 left reported=1000000 masked={masks}"
    })

    status = list(edit client, "STATUS 4")
    check(status[2], "CANDIDATES accepted=1 rejected=0")
    check(status[3..].join("\n"), boards.join("\n"))
  })
}

// With the longest margin, all of a shield's first second vetoes the start of the run, and the
// quota doesn't bound that. It fires every nanosecond for 3 ms, and is then masked from 2 ms.
fn try_many_early_vetoes() {
  (second, shield) = (1_000_000_000, name_of(1))
  with_client("operator", client => {
    trigger = "window=1 threshold=2 before={second} after=0"
    ask(edit client, "START {trigger} {name_of(0)}:detector:2 {shield}:shield:2", "OK 5")
  })

  with_client(shield, client => {
    ask(edit client, "STREAM 5", "OK 0")
    for from in 0..3_000_000 by max_records {
      pulses = List.filled_by(max_records, i => "PULSE {from + i} 0 1\n").join("")
      ask(edit client, "{pulses}UPTO {from + max_records}", "OK {from + max_records}")
    }

    ask(edit client, "UPTO {2 * second}", "OK {2 * second}")
    ask(edit client, "LEAVE", "OK")
  })

  with_client("operator", client => ask(edit client, "MASK 5 {shield} 0 2000000", "OK"))
  report(5, 0, "", 2 * second)
  with_client("operator", client => {
    times = "live=998000000 dead=1002000000 veto=2000000 blind=1000000000 holdoff=0"
    check(final_times(edit client, 5), "TIME length=2000000000 {times}")
  })
}

fn try_too_many_records() {
  start_run(6, window: 5, board_count: 1)
  with_client(name_of(0), client => {
    ask(edit client, "STREAM 6", "OK 0")
    pulses = List.filled_by(max_records + 1, i => "PULSE {i} 0 1").join("\n")
    ask(edit client, pulses, "ERR large a report has too many records")
  })
}

// Sends a line on a new connection, which stays open. Returns the first line of the reply.
fn join(edit crowd: List<net.Conn>, line: Str) -> Text {
  socket = net.connect("127.0.0.1", free_port())
  var client = listener.wrap_outgoing(socket.id(), 60s)
  client.send("{line}\n")
  reply = receive(edit client)
  crowd.push(socket)
  reply
}

// Clients with no token send this line until one is turned away. The operator and the most boards
// then all have to get in. This much memory leaves room for about 800 connections.
fn try_crowd(line: Str) {
  server = start_server([exec.Variable { name: "STET_MEMORY", value: "32M" }])
  var crowd = List<net.Conn>()
  while not join(edit crowd, line).starts_with("ERR full") {
    if crowd.size > 850 { panic("the server never filled up") }
  }

  if crowd.size < 300 { panic("only {crowd.size} readers got in") }
  for name in token_owners() {
    check(join(edit crowd, "AUTH {token_of(name)}"), "OK {name}")
  }

  _ = exec.stop(server, :kill, 10s)
}

fn main() {
  // These are all the kinds of request that leave such a client connected.
  for line in [
    "STATUS", "EVENTS 1", "AUTH", "START", "DROP 1 top", "MASK 1 top 0 0", "STOP 1", "STREAM 1",
  ] {
    try_crowd(line)
  }

  first_server = start_server()
  report_many_events()
  _ = exec.stop(first_server, :kill, 10s)

  server = start_server()
  with_client("operator", client => read_many_events(edit client))
  try_largest_event()
  try_largest_span()
  try_most_masks()
  try_many_early_vetoes()
  try_too_many_records()

  // On Windows, :term is a kill.
  stopped = exec.stop(server, :term, 10s)
  if stopped is not :exited(0) and Process.system() is not :windows {
    panic("the server didn't stop cleanly")
  }
}
