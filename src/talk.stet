// Handles one connection: it reads each line, runs it, and sends the reply.
import net
import tasks
import server/listener
import ./hub { Hub }
import ./protocol { Command }

const max_line_size = 1024

pub const options: listener.Options = listener.Options {
  shutdown_timeout: 4s,
  limits: tasks.Limits { cpu: :per_slice(10s), memory: 1 << 20 },
}

pub fn handle_connection(edit connection: listener.Connection) {
  loop {
    connection.mark_idle()  // A shutdown doesn't wait for a connection that is between requests.
    line = connection.read_line(max_line_size)

    // A bad line closes the connection, since the client may be speaking some other protocol.
    command = protocol.parse_command(line) catch e { return connection.send("bye {e.name}\n") }
    connection.send(run_command(command))
  }
}

fn run_command(command: Command) -> Text {
  match command {
    :move(child, parent, sample) =>
      protocol.refusal_line(Hub.add_sample(child, parent, sample) else return "ok\n")
  }
}

// The listener calls this whenever a connection ends, unless handle_connection returned normally.
pub fn send_goodbye(socket: net.Conn, reason: listener.EndReason) {
  word = match reason {
    :full => "full"
    :idle => "idle"
    :too_long => "too_long"
    :draining => "shutting_down"
    :stopped(_) | :closed | :aborted => return
  }

  _ = Net.write(socket, "bye {word}\n")
}
