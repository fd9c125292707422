// One connection, from its first line to its close. src/talk.stet runs the lines.
//
// A connection always ends in the same three steps:
// 1. `run_commands` fails, on a bad line, a cut-off or one of the listener's reasons.
// 2. `run_session` sends a subscriber all that it's still owed, unless the connection has broken.
// 3. The client is told why. `hang_up` does that if the client was at fault, and then gives it time
//    to read. Otherwise the listener calls `send_goodbye`, and closes the connection soon after.
import net
import tasks
import server/listener
import ./hub { Hub, SubscriberId }
import ./protocol { Goodbye, Malformed }
import ./talk { Subscription, TooSlow, run_next_command, send_answers }

const discard_size = 64 << 10

// How long a client has to read what the sockets still hold, once its `bye` has been written.
const time_to_close = 5m

pub const options: listener.Options = listener.Options {
  read_timeout: 60s,
  request_read_timeout: 60s,
  shutdown_timeout: 4s,
  // A full outbox fits, and so does the sample that releases the most rides and questions.
  limits: tasks.Limits { cpu: :per_slice(25s), memory: 16 << 20 },
}

pub fn handle_connection(edit connection: listener.Connection) {
  run_session(edit connection) catch e {
    goodbye: Goodbye = match e {
      // A bad line closes the connection, since the client may be speaking some other protocol.
      Malformed(malformed) => :malformed(malformed)
      TooSlow(_) => :too_slow
      listener.EndReason(:too_long) => :too_long
      listener.EndReason(:idle) => :idle
      listener.EndReason(reason) => fail reason  // The listener passes it to `send_goodbye`.
    }

    hang_up(edit connection, goodbye)
  }
}

// Fails with the reason that the session ended.
fn run_session(edit connection: listener.Connection) {
  // Unless the connection broke, a subscriber is closed, which answers all that it held.
  claim not Hub.subscribe returned some(_)
    or Hub.close called
    or run_commands failed listener.EndReason(:aborted)

  claim before Hub.close(id) { Hub.subscribe returned some(id) }

  // Those last answers are then taken, and passed on for sending.
  claim after Hub.close(id) returned _ {
    Hub.take_answers(id) called and Hub.take_answers.calls.size == 1 and send_answers called
  }

  claim before send_answers(_, answers) {
    last Hub.take_answers returned batch and identical(answers, batch.answers)
  }

  // Nothing else that ends the session hides that a subscriber has missed sightings.
  claim not Hub.close returned true or fails TooSlow or send_answers failed _

  var subscription: Subscription? = none
  run_commands(edit connection, edit subscription) catch e {
    // However the session ends, a subscriber is first sent all that it's owed.
    if subscription?.id is some(id) and e is not listener.EndReason(:aborted) {
      was_cut_off = Hub.close(id)
      socket = connection.socket
      while_discarding_input(socket, :from_now, () => {
        send_answers(edit connection, Hub.take_answers(id).answers)
      })

      if was_cut_off { fail TooSlow {} }
    }

    fail e
  }
}

fn run_commands(edit connection: listener.Connection, edit subscription: Subscription?) {
  claim if Hub.subscribe returned some(_) { subscription is not none }
  claim if subscription?.id is some(id) {
    old subscription?.id == id or Hub.subscribe returned some(id)
  }

  while subscription is none { run_next_command(edit connection, edit subscription) }

  // A subscriber is usually cut off while this task is stuck in sending to it.
  (socket, id) = (connection.socket, subscription?.id else panic("it has subscribed"))
  while_discarding_input(socket, :once_cut_off(id), () => {
    loop { run_next_command(edit connection, edit subscription) }
  })
}

// Sends the last line, and waits for the client to close. A socket that's closed answers any input
// with a reset, which throws away whatever the client hasn't received.
fn hang_up(edit connection: listener.Connection, goodbye: Goodbye) {
  socket = connection.socket
  while_discarding_input(socket, :from_now, () => {
    connection.send(protocol.goodbye_line(goodbye))
    connection.flush()
  })

  Net.shutdown(socket)
  connection.evict_when_full = :any_idle
  deadline = Clock.monotonic() + time_to_close
  while Clock.monotonic() < deadline {
    connection.mark_idle()  // A shutdown then ends this wait.
    connection.idle_timeout = deadline - Clock.monotonic()
    _ = connection.read_some(discard_size) catch _ { return }
  }
}

// The listener calls this for each connection that `hang_up` hasn't ended.
pub fn send_goodbye(socket: net.Conn, reason: listener.EndReason) {
  goodbye: Goodbye = match reason {
    :full => :full
    :draining => :shutting_down
    :idle => :idle       // A full listener has evicted it. One that timed out goes to `hang_up`.
    :too_long => return  // That always goes to `hang_up`.
    :stopped(_) | :closed | :aborted => return
  }

  _ = Net.write(socket, protocol.goodbye_line(goodbye))
}

// When a client's input stops being of use.
type Discarding = from_now | once_cut_off(SubscriberId)

// Runs `work`, and meanwhile throws away what the client sends. Without that, a client could be
// stuck in a write, and never get to read the last answers that the broker is stuck in sending.
fn while_discarding_input<E>(socket: net.ConnId, when: Discarding, work: fn() fails E) {
  tasks.cancel_when(work, () => discard_input(socket, when))
}

// Runs until it's canceled, since returning would cancel the work beside it.
fn discard_input(socket: net.ConnId, when: Discarding) {
  if when is :once_cut_off(id) {
    if not hub.cut_off_key(id).wait_until(test: () => Hub.is_cut_off(id)) { return }
  }

  var input = List<u8>()
  while Net.read(socket, edit input, discard_size) is :ok(_) and tasks.yield_now() { input.clear() }

  _ = tasks.sleep(forever)
}
