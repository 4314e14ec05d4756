// Handles one connection.
import net
import server/listener
import /share/protocol { Edition, max_line_size }

pub fn options() -> listener.Options {
  listener.Options { shutdown_timeout: 4s, files_per_connection: 0 }
}

pub fn handle_connection(edit connection: listener.Connection, edition: Edition) {
  loop {
    connection.mark_idle()
    line = connection.read_line(max_line_size)
    request = protocol.parse_request(line) else return connection.send("error bad_line\n")
    match request {
      :info => connection.send(edition.line())
    }
  }
}

// The listener calls this whenever a connection ends, unless handle_connection returned normally.
pub fn send_goodbye(socket: net.Conn, reason: listener.EndReason) {
  word = match reason {
    :full => "full"
    :draining => "stopping"
    :idle => "silent"
    :too_long => "bad_line"
    :stopped(_) | :closed | :aborted => return
  }

  _ = Net.write(socket, "error {word}\n")
}
