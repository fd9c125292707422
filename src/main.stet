// viewpoint --listen HOST:PORT [--hold DURATION] [--max-gap DURATION]
//
// A broker for a robot cell. It converts each published position into every subscriber's own
// coordinates, as the moving parts stood at that instant. README.md has the protocol.

import cli
import net
import tasks
import server/listener
import ./hub { Hub }
import ./session
import ./turns { Turns }

data Options is cli.Cli {
  listen: net.Address,        // where devices connect
  hold: Duration = 250ms,     // how long a sighting, a ride or a question may wait for a link
  max_gap: Duration = 100ms,  // how far apart a moving link's samples may be, until its `maxgap`
}

// The exit code is 2 for a bad option, and 1 for any other failure.
fn main() {
  Options { listen: address, hold, max_gap } = cli.read<Options>("viewpoint")
  with Hub = hub.new(hold, max_gap), Turns = turns.new() {
    has_listened = listener.serve(
      address.host,
      address.port,
      session.options,
      port => Console.line("listening on {address.line_with_port(port)}"),
      connection => session.handle_connection(edit connection),
      session.send_goodbye,
      background: hub.expire_holds,
    )
    if not has_listened { tasks.quit(1) }
  }
}
