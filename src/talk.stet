// Handles one connection. A write gets its reply only once it's on disk, and a read sees only
// what's on disk.
import error
import net
import server/listener
import server/rules
import ./protocol
import ./rejection { Rejection }
import ./runs { Run }
import ./state { database }

const max_line_size = 8_192  // There's room for a START with the most boards and the longest names.

pub const options: listener.Options = listener.Options {
  shutdown_timeout: 4s,
  files_per_connection: 0,
}

pub fn handle_connection(edit connection: listener.Connection) {
  loop {
    connection.mark_idle()  // A shutdown doesn't wait for a connection that is between requests.
    line = connection.read_line(max_line_size)
    reply = respond(protocol.parse_request(line)) catch e {
      match e {
        // The client may be speaking another protocol, so its later lines mustn't run as commands.
        Rejection(:unknown) => return connection.send(refusal(:unknown))
        Rejection(rejection) => refusal(rejection)
        error.Error(failure) => return connection.send(outage(failure))
      }
    }

    connection.send(reply)
  }
}

fn respond(request: protocol.Request) -> Text {
  match request {
    :start(trigger, boards) => {
      run = Run(trigger, boards)
      "OK {database.change(rules.no_caller(), (state, _) => state.start(run))}\n"
    }
  }
}

fn refusal(rejection: Rejection) -> Text { "ERR {rejection.name} {rejection.reason}\n" }

fn outage(failure: error.Error) -> Text {
  Log.line("the store failed: {failure}")
  "ERR down the store failed, and a write may or may not have been saved\n"
}

pub fn send_goodbye(socket: net.Conn, reason: listener.EndReason) {
  match reason {
    :full => _ = Net.write(socket, "ERR full the server has no room for this connection\n")
    :too_long => _ = Net.write(socket, "ERR long that line is too long\n")
    :draining | :idle | :stopped(_) | :closed | :aborted => {}
  }
}
