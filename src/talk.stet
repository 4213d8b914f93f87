// Handles one connection. A write gets its reply only once it's on disk.
import logging
import net
import server/listener
import ./office
import ./protocol
import ./refusal { Refusal }

const max_line_size = 4_096
const greeting = "Out Time Sign Off. Type HELP to see the commands.\n"

pub const options: listener.Options = listener.Options {
  idle_timeout: 15m,
  request_read_timeout: 2m,
  shutdown_timeout: 4s,
  files_per_connection: 0,
}

pub fn handle_connection(edit connection: listener.Connection) {
  connection.send(greeting)
  loop {
    connection.mark_idle()  // A shutdown doesn't wait for a connection that is between requests.
    line = connection.read_line(max_line_size)
    if line.trim().is_empty() { continue }

    reply = match protocol.parse(line) {
      :help => protocol.help
      :quit => return connection.send("OK Good night.\n")
      :office(command) => office.run(command)
    } catch Refusal(reason) {
      refuse(reason)
    }

    connection.send("{reply}\n")
  }
}

// Logs a refusal, and returns the reply.
fn refuse(reason: Refusal) -> Text {
  logging.warn("refused", [("reason", "{reason.name}")])
  "ERR {reason.message}"
}

// The listener calls this whenever a connection ends, unless handle_connection returned normally.
pub fn send_goodbye(socket: net.Conn, reason: listener.EndReason) {
  match reason {
    :too_long => _ = Net.write(socket, "{refuse(:too_long)}\n")
    :full => _ = Net.write(socket, "ERR The server is full. Try again.\n")
    :draining | :idle | :stopped(_) | :closed | :aborted => {}
  }
}
