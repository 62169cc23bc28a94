// Handles one connection. A write gets its reply only once it's on disk.
import error
import net
import server/listener
import server/rules
import ./protocol
import ./rejection { Rejection }
import ./site { Name }
import ./state { database }

const max_greeting_size = 1_024

// This leaves room for the largest declaration.
const max_line_size = 256 << 10

pub const options: listener.Options = listener.Options {
  idle_timeout: 30m,  // An auditor may stop to take notes.
  request_read_timeout: 30s,
  shutdown_timeout: 4s,
  files_per_connection: 0,
}

pub fn handle_connection(edit connection: listener.Connection) {
  site_name = protocol.parse_greeting(
    connection.read_line(max_greeting_size)
  ) catch Rejection(reason) {
    return connection.send("ERR {reason.name}\n")
  }

  connection.send("OK\n")

  loop {
    connection.mark_idle()  // A shutdown doesn't wait for a connection that is between requests.
    line = connection.read_line(max_line_size)
    reply = respond(site_name, protocol.parse(line)) catch e {
      match e {
        // The client may be speaking another protocol, so its later lines mustn't run as commands.
        Rejection(:unknown) => return connection.send("ERR unknown\n")
        Rejection(reason) => "ERR {reason.name}"
        error.Error(failure) => {
          Log.line("can't save a change: {failure}")
          return connection.send("ERR down\n")
        }
      }
    }

    connection.send("{reply}\n")
  }
}

fn respond(site_name: Name, request: protocol.Request) -> Text {
  match request {
    :declare(page_state, declaration) => {
      database.change(rules.no_caller(), (state, _) => {
        state.declare(site_name, page_state, declaration)
      })

      "OK"
    }
  }
}

pub fn send_goodbye(socket: net.Conn, reason: listener.EndReason) {
  match reason {
    :full => _ = Net.write(socket, "ERR busy\n")
    :too_long => _ = Net.write(socket, "ERR long\n")
    :draining | :idle | :stopped(_) | :closed | :aborted => {}
  }
}
