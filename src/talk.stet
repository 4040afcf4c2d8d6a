// Handles one connection. A write gets its reply only once it's on disk, and a read sees only
// what's on disk.
import error
import net
import server/auth_throttle
import server/config
import server/listener
import server/rules
import ./access
import ./protocol { Request }
import ./rejection { Rejection }
import ./runs { Run }
import ./state { database }

const max_line_size = 8_192  // There's room for a START with the most boards and the longest names.

pub const options: listener.Options = listener.Options {
  shutdown_timeout: 4s,
  files_per_connection: 0,
}

pub fn handle_connection(edit connection: listener.Connection, tokens: config.Tokens) {
  var caller: Text? = none
  loop {
    connection.mark_idle()  // A shutdown doesn't wait for a connection that is between requests.
    line = connection.read_line(max_line_size)
    reply = respond(connection.socket, tokens, edit caller, protocol.parse_request(line)) catch e {
      match e {
        // The client may be speaking another protocol, or guessing, so its later lines mustn't run.
        Rejection(rejection) if rejection is :unknown | :token | :later => {
          return connection.send(refusal(rejection))
        }
        Rejection(rejection) => refusal(rejection)
        error.Error(failure) => return connection.send(outage(failure))
      }
    }

    connection.send(reply)
  }
}

fn respond(socket: net.Conn, tokens: config.Tokens, edit caller: Text?, request: Request) -> Text {
  match request {
    :auth(token) => {
      name = owner_of(token, socket, tokens)
      caller = name
      "OK {name}\n"
    }
    :start(trigger, boards) => {
      access.check_operator(caller)
      access.check_boards(boards.map(board => board.name), tokens.names())
      run = Run(trigger, boards)
      "OK {database.change(rules.no_caller(), (state, _) => state.start(run))}\n"
    }
  }
}

fn owner_of(token: Str, socket: net.Conn, tokens: config.Tokens) -> Text {
  match auth_throttle.verify_token_text(socket, token, tokens) {
    :valid(name) => name
    :invalid => fail Rejection.token
    :try_later => fail Rejection.later
  }
}

fn refusal(rejection: Rejection) -> Text { "ERR {rejection.name} {rejection.reason}\n" }

fn outage(failure: error.Error) -> Text {
  Log.line("the store failed: {failure}")
  "ERR down the store failed, and a write may or may not have been saved\n"
}

pub fn send_goodbye(socket: net.Conn, reason: listener.EndReason) {
  match reason {
    :full => _ = Net.write(socket, "ERR full the server has no room for this connection\n")
    :too_long => _ = Net.write(socket, "ERR long that line is too long\n")
    :draining | :idle | :stopped(_) | :closed | :aborted => {}
  }
}
