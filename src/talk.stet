// Handles one connection: it reads each line, and sends the reply.
import error
import net
import server/listener
import ./rejection { Rejection }
import ./session { Session }

const max_line_size = 1 << 20

pub const options: listener.Options = listener.Options {
  idle_timeout: 1h,  // A person may be reading a preview, which ends with the connection.
  request_read_timeout: 1m,
  shutdown_timeout: 10s,
  memory_per_connection: max_line_size,
}

pub fn handle_connection(edit connection: listener.Connection) {
  var session = Session()
  loop {
    connection.mark_idle()  // A shutdown doesn't wait for a connection that is between requests.
    line = connection.read_line(max_line_size)
    if line.trim().is_empty() { continue }

    reply = session.respond(line) catch e {
      match e {
        Rejection(rejection) => {
          message = "ERR {rejection.code.name} {rejection.detail}"

          // The client may be speaking another protocol, so its later lines mustn't be run.
          if rejection.code is :unknown { return connection.send("{message}\n") }
          message
        }
        error.Error(failure) => report_store_failure(failure)
      }
    }

    connection.send("{reply}\n")
  }
}

fn report_store_failure(failure: error.Error) -> Text {
  // A text that's within our limit can still be over the store's, once it's encoded for the index.
  if failure.server_kind() is :long_key {
    return "ERR limit a key is too long, since each U+0000 and U+0001 in it counts twice"
  }

  Log.line("the store failed: {failure}")
  if failure.had_no_effect() {
    "ERR unavailable nothing was saved"
  } else {
    "ERR uncertain the change may have been saved"
  }
}

pub fn send_goodbye(socket: net.Conn, reason: listener.EndReason) {
  match reason {
    :full => _ = Net.write(socket, "ERR unavailable the server is full\n")
    :too_long => _ = Net.write(socket, "ERR limit a line can have {max_line_size} bytes\n")
    :draining | :idle | :stopped(_) | :closed | :aborted => {}
  }
}
