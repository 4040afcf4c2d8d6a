// Handles one connection. A write gets its reply only once it's on disk, and a read sees only
// what's on disk.
import error
import net
import server/auth_throttle
import server/config
import server/listener
import server/rules
import server/saved_state
import server/slots
import server/store
import ./access
import ./protocol
import ./rejection { Rejection }
import ./replies
import ./reports { Record, Report }
import ./runs { Run }
import ./state { database, State }
import ./trigger { Time }

const memory_per_listed_pulse = 200  // for the pulse, and the copies of its text

pub const options: listener.Options = listener.Options {
  shutdown_timeout: 4s,
  files_per_connection: 0,
}

type Session {
  caller: Text? = none,    // the owner of the token that the client has sent
  stream: Stream? = none,  // After STREAM, the connection carries only that board's reports.
}
  // A connection only ever streams for the board whose token it sent.
  claim if @stream is some(stream) { @caller == some(stream.board) }

// The records are those since `reported`. They're lost if the connection ends before their UPTO.
type Stream { run: Int, board: Text, reported: Time, records: List<Record> = [] }

pub fn handle_connection(edit connection: listener.Connection, tokens: config.Tokens) {
  line = next_line(edit connection)
  if protocol.is_auth(line) { return converse(edit connection, line, tokens) }

  // Anyone can be a reader, so they get only half of the places. The rest are for token holders.
  readers = slots.Limit { name: "readers", max_per_key: options.effective_max_connections() / 2 }
  slots.try_run(readers, "", () => converse(edit connection, line, tokens))
    else fail listener.EndReason.full
}

fn next_line(edit connection: listener.Connection) -> List<u8> {
  connection.mark_idle()  // A shutdown doesn't wait for a connection that is between requests.
  connection.read_line(protocol.max_line_size)
}

fn converse(edit connection: listener.Connection, take line: List<u8>, tokens: config.Tokens) {
  // Once a board's line has been refused or lost, no later UPTO can confirm a report without it.
  claim before Stream.respond { not has_missed_a_line() }

  var session = Session {}
  loop {
    reply = session.respond(edit connection, line, tokens) catch e {
      match e {
        listener.EndReason(reason) => fail reason
        Rejection(rejection) if session.survives(rejection) => refusal(rejection)
        Rejection(rejection) => return connection.send(refusal(rejection))
        error.Error(failure) => return connection.send(outage(failure))
      }
    }

    if not reply.is_empty() {
      connection.send(reply)
      connection.flush()  // The next request may wait for the disk.
    }

    line = next_line(edit connection)
  }
}

spec fn has_missed_a_line() -> Bool {
  protocol.parse_stream_line failed _ or Stream.respond failed _
}

// A board's next UPTO would confirm a report that lacks the refused record. Any other client is
// only cut off if it may be speaking another protocol, or guessing tokens.
fn Session.survives(self, rejection: Rejection) -> Bool {
  @stream is none and rejection is not :unknown | :token | :later
}

fn Session.respond(
  edit self,
  edit connection: listener.Connection,
  line: [u8],
  tokens: config.Tokens,
) -> Text {
  // Outside a stream, only the operator writes.
  spec is_operator = old @caller == some("operator")
  claim before start_run { is_operator }
  claim before change_and_settle { is_operator or old @stream is not none }
  claim never uses saved_state.Database.change except [
    start_run,
    change_and_settle,
    read_after_writes,
  ]

  claim if has_missed_a_line() { fails and @stream is not none }

  // The caller only changes to the owner of a token.
  claim @caller == old @caller or any owner_of(_, _, _) returned name { @caller == some(name) }

  if edit @stream is some(stream) { return stream.respond(protocol.parse_stream_line(line)) }

  match protocol.parse_request(line) {
    :auth(token) => {
      name = owner_of(token, connection.socket, tokens)
      @caller = name
      "OK {name}\n"
    }
    :start(trigger, boards) => {
      access.check_operator(@caller)
      access.check_boards(boards.map(board => board.name), tokens.names())
      "OK {start_run(Run(trigger, boards))}\n"
    }
    :drop(number, board) => {
      access.check_operator(@caller)
      change_and_settle(state => state.retire_boards(number, run => run.drop_board(board)))
      "OK\n"
    }
    :mask(number, board, channel, from) => {
      access.check_operator(@caller)
      change_and_settle(state => state.mask(number, board, channel, from))
      "OK\n"
    }
    :stop(number) => {
      access.check_operator(@caller)
      change_and_settle(state => state.retire_boards(number, run => run.stop()))
      "OK\n"
    }
    :stream(number) => {
      board = access.board_of(@caller)
      reported = read_after_writes(state => state.run(number).resume_time(board))
      @stream = Stream { run: number, board, reported }
      "OK {reported}\n"
    }
    // A client that has signed in may be asking whether its write was saved.
    :status(asked_for) if @caller is not none =>
      read_after_writes(state => status_of(state, asked_for))
    :status(asked_for) => status_of(database.state(), asked_for)
    :events(number, after) => list_events(edit connection, number, after)
  }
}

fn start_run(run: Run) -> Int {
  database.change(rules.no_caller(), (state, _) => state.start(run))
}

// A write from a lost connection may still be on its way to the disk, where a plain read wouldn't
// see it. A change that edits nothing waits behind it.
fn read_after_writes<T: Copy + Owned>(look: fn(State) -> T fails Rejection) -> T {
  database.change(rules.no_caller(), (state, _) => {
    claim identical(state, old state)

    look(state)
  })
}

fn status_of(state: State, asked_for: Int?) -> Text {
  number = asked_for else state.latest_run()
  replies.status(number, state.run(number))
}

// One event can be tens of megabytes, so readers take turns when memory is short. The page is read
// twice so that a reader doesn't hold it while it waits.
fn list_events(edit connection: listener.Connection, number: Int, after: Int) -> Text {
  state = database.state()
  run = state.run(number)
  pulses = store.read_state(copy state, saved => {
    saved.events_after(number, after).sum(((_, event)) => event.pulses.size)
  })

  connection.reserve_memory(pulses * memory_per_listed_pulse)
  store.read_state(state, saved => replies.events(run, saved.events_after(number, after)))
}

// A record gets no reply.
fn Stream.respond(edit self, line: protocol.StreamLine) -> Text {
  claim @board == old @board

  // A board only reports for itself, and can't start or stop a run, mask or drop another board.
  claim before State.report(_, _, board, _) { board == old @board }
  claim before Run.drop_board(_, board) { board == old @board }
  claim State.start never called and Run.stop never called and Run.mask never called

  // A report has every record since the last one, and is only confirmed once the store has it.
  claim if line is :record(record) and succeeds {
    @records == old @records + [record] and @reported == old @reported
  }

  claim before State.report(_, run, _, report) {
    line is :up_to(time)
      and run == old @run
      and report == Report { from: old @reported, to: time, records: old @records }
  }

  claim if line is :up_to(time) and succeeds {
    @records == []
      and @reported == time
      and change_and_settle returned _
      and State.report returned _
  }

  match line {
    :record(record) => {
      if @records.size >= reports.max_records { fail Rejection.large }
      @records.push(record)
      ""
    }
    :up_to(time) => {
      report = Report { from: @reported, to: time, records: replace(edit @records, []) }
      change_and_settle(state => state.report(@run, @board, report))
      @reported = time
      "OK {time}\n"
    }
    :leave => {
      if not @records.is_empty() { fail Rejection.unfinished }
      change_and_settle(state => state.retire_boards(@run, run => run.leave(@board, @reported)))
      "OK\n"
    }
  }
}

// Whatever moves a board on also settles a batch, so that the backlog keeps pace with the boards.
// A crowded one is left to the background.
fn change_and_settle(apply: fn(edit State) fails Rejection) {
  claim if succeeds { saved_state.Database.change returned _ }

  database.change(rules.no_caller(), (state, _) => {
    apply(edit state)
    if state.can_settle_cheaply() { state.settle_batch() }
  })
}

fn owner_of(token: Str, socket: net.Conn, tokens: config.Tokens) -> Text {
  match auth_throttle.verify_token_text(socket, token, tokens) {
    :valid(name) => name
    :invalid => fail Rejection.token
    :try_later => fail Rejection.later
  }
}

fn refusal(rejection: Rejection) -> Text { "ERR {rejection.name} {rejection.reason}\n" }

fn outage(failure: error.Error) -> Text {
  Log.line("the store failed: {failure}")
  "ERR down the store failed, and a write may or may not have been saved\n"
}

pub fn send_goodbye(socket: net.Conn, reason: listener.EndReason) {
  match reason {
    :full => _ = Net.write(socket, "ERR full the server has no room for this connection\n")
    :too_long => _ = Net.write(socket, "ERR long that line is too long\n")
    :draining | :idle | :stopped(_) | :closed | :aborted => {}
  }
}
