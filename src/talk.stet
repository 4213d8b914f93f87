// Handles one connection. A write gets its reply only once it's on disk.
import logging
import net
import zone { Zone }
import server/listener
import ./crew { CrewNumber }
import ./office
import ./on_set
import ./protocol
import ./refusal { Refusal }
import ./replies

const max_line_size = 4_096

// People mistype, but a stranger who keeps being refused is guessing or speaks another protocol.
const max_refusals_in_a_row = 3

pub const options: listener.Options = listener.Options {
  idle_timeout: 15m,
  request_read_timeout: 2m,
  shutdown_timeout: 4s,
  files_per_connection: 0,
}

// What main has worked out from its settings.
pub data Setup { office_hash: Text, time_zone: Zone }

pub fn handle_connection(edit connection: listener.Connection, setup: Setup) {
  var signed_in: office.SignedIn? = none, refusals_in_a_row = 0
  connection.send("{replies.greeting}\n")
  loop {
    connection.mark_idle()  // A shutdown doesn't wait for a connection that is between requests.
    line = connection.read_line(max_line_size)
    if line.trim().is_empty() { continue }

    reply = match protocol.parse(line) {
      :help => replies.help
      :quit => return connection.send("{replies.good_night}\n")
      :crew(number, pin, command) => on_set.run(
        connection.socket, number, pin, command, setup.time_zone,
      ) catch reason {
        refuse(reason, number)
      }
      :sign_in(password) => {
        signed_in = none
        signed_in = office.sign_in(connection.socket, password, setup.office_hash)
        replies.signed_in
      }
      :office(command) =>
        office.run(signed_in else fail Refusal.office_only, command, setup.time_zone)
    } catch Refusal(reason) {
      refuse(reason)
    }

    connection.send("{reply}\n")
    refusals_in_a_row = if reply.starts_with("ERR") { refusals_in_a_row + 1 } else { 0 }
    if refusals_in_a_row >= max_refusals_in_a_row and signed_in is none { return }
  }
}

// Whether a client can sign in with this password. Spaces around it are dropped as it's parsed.
pub fn can_be_typed(password: Str) -> Bool {
  password == password.trim() and "OFFICE ".size + password.size <= max_line_size
}

// Logs a refusal, and returns the reply.
fn refuse(reason: Refusal, crew_number: CrewNumber? = none) -> Text {
  var fields: List<(LogLine, LogLine)> = [("reason", "{reason.name}")]
  if crew_number is some(number) { fields.push(("crew", "{number}")) }
  logging.warn("refused", fields)
  replies.refused(reason)
}

// The listener calls this whenever a connection ends, unless handle_connection returned normally.
pub fn send_goodbye(socket: net.Conn, reason: listener.EndReason) {
  // Whatever a client is told as it's turned away has been logged as a refusal.
  claim before Net.write { refuse returned _ }

  match reason {
    :too_long => _ = Net.write(socket, "{refuse(:too_long)}\n")
    :full => _ = Net.write(socket, "{refuse(:full)}\n")
    :draining | :idle | :stopped(_) | :closed | :aborted => {}
  }
}
