// Handles one connection: it reads each line, runs it, and sends the reply.
import net
import tasks
import server/listener
import ./hub { Hub, SubscriberId }
import ./protocol { Command, Malformed }
import ./reply { Reply }
import ./request { Answer }
import ./turns

const max_line_size = 1024
const answers_per_write = 256
const discard_size = 64 << 10

// How long a client has to read what the sockets still hold, once its `bye` has been written.
const time_to_close = 5m

pub const options: listener.Options = listener.Options {
  read_timeout: 60s,
  request_read_timeout: 60s,
  shutdown_timeout: 4s,
  // A full outbox fits, and so does the sample that releases the most rides and questions.
  limits: tasks.Limits { cpu: :per_slice(25s), memory: 16 << 20 },
}

// However the connection ends, even in a panic, this is dropped, and that runs the cleanup.
unique type Subscription { id: SubscriberId } cleanup Hub.unsubscribe(id)

data TooSlow {}

pub fn handle_connection(edit connection: listener.Connection) {
  run_session(edit connection) catch e {
    word = match e {
      // A bad line closes the connection, since the client may be speaking some other protocol.
      Malformed(malformed) => malformed.name
      TooSlow(_) => "too_slow"
      listener.EndReason(:too_long) => "too_long"
      listener.EndReason(:idle) => "idle"
      listener.EndReason(reason) => fail reason
    }

    hang_up(edit connection, "bye {word}\n")
  }
}

// Sends the last line, and waits for the client to close. A socket that's closed answers any input
// with a reset, which throws away whatever the client hasn't received.
fn hang_up(edit connection: listener.Connection, goodbye: Str) {
  socket = connection.socket
  tasks.cancel_when(
    () => {
      connection.send(goodbye)
      connection.flush()
    },
    () => discard_input(socket),
  )

  Net.shutdown(socket)
  connection.evict_when_full = :any_idle
  deadline = Clock.monotonic() + time_to_close
  while Clock.monotonic() < deadline {
    connection.mark_idle()  // A shutdown then ends this wait.
    connection.idle_timeout = deadline - Clock.monotonic()
    _ = connection.read_some(discard_size) catch _ { return }
  }
}

// Runs until it's canceled. Without it, a client could be stuck in a write, and never get to read
// the last answers that the broker is stuck in sending.
fn discard_input(socket: net.ConnId) {
  var input = List<u8>()
  while Net.read(socket, edit input, discard_size) is :ok(_) and tasks.yield_now() { input.clear() }

  _ = tasks.sleep(forever)
}

// Fails with the reason that the session ended.
fn run_session(edit connection: listener.Connection) {
  // Unless the connection broke, a subscriber is closed, which answers all that it held.
  claim not Hub.subscribe returned some(_)
    or Hub.close called
    or run_commands failed listener.EndReason(:aborted)

  claim before Hub.close(id) { Hub.subscribe returned some(id) }

  // Those last answers are then taken, and passed on for sending.
  claim after Hub.close(id) returned _ {
    Hub.take_answers(id) called and Hub.take_answers.calls.size == 1 and send_answers called
  }

  claim before send_answers(_, answers) {
    last Hub.take_answers returned batch and identical(answers, batch.answers)
  }

  // Nothing else that ends the session hides that a subscriber has missed sightings.
  claim not Hub.close returned true or fails TooSlow or send_answers failed _

  var subscription: Subscription? = none
  run_commands(edit connection, edit subscription) catch e {
    // However the session ends, a subscriber is first sent all that it's owed.
    if subscription?.id is some(id) and e is not listener.EndReason(:aborted) {
      was_cut_off = Hub.close(id)
      socket = connection.socket
      tasks.cancel_when(
        () => send_answers(edit connection, Hub.take_answers(id).answers),
        () => discard_input(socket),
      )
      if was_cut_off { fail TooSlow {} }
    }

    fail e
  }
}

fn run_commands(edit connection: listener.Connection, edit subscription: Subscription?) {
  claim if Hub.subscribe returned some(_) { subscription is not none }
  claim if subscription?.id is some(id) {
    old subscription?.id == id or Hub.subscribe returned some(id)
  }

  while subscription is none { run_next_command(edit connection, edit subscription) }

  // A subscriber is usually cut off while this task is stuck in sending to it.
  (socket, id) = (connection.socket, subscription?.id else panic("it has subscribed"))
  tasks.cancel_when(
    () => loop { run_next_command(edit connection, edit subscription) },
    () => if hub.cut_off_key(id).wait_until(test: () => Hub.is_cut_off(id)) {
      discard_input(socket)
    },
  )
}

fn run_next_command(edit connection: listener.Connection, edit subscription: Subscription?) {
  command = protocol.parse_command(next_line(edit connection, subscription?.id))
  connection.send(protocol.reply_line(run_command(command, edit subscription)))
  if command is :see(..) | :ride(..) { turns.give_way() }

  // An arm may only listen, and a camera may see nothing for hours. TCP keepalive drops the dead.
  connection.idle_timeout = forever
}

// Waits for the client's next line, and sends a subscriber its answers in the meantime.
fn next_line(edit connection: listener.Connection, subscriber: SubscriberId?) -> List<u8> {
  // Each batch that's taken is this subscriber's own, and is passed on for sending, once.
  claim before Hub.take_answers(id) { subscriber == id }
  claim send_answers.calls.size == Hub.take_answers.calls.size
  claim before send_answers(_, answers) {
    send_answers.calls.size + 1 == Hub.take_answers.calls.size
      and last Hub.take_answers returned batch
      and identical(answers, batch.answers)
  }

  connection.mark_idle()  // A shutdown doesn't wait for a connection that is between requests.
  id = subscriber else return connection.read_line(max_line_size)
  loop {
    batch = Hub.take_answers(id)
    send_answers(edit connection, batch.answers)
    if batch.is_last { fail TooSlow {} }
    line = connection.read_line_or(max_line_size, hub.wake_key(id), () => Hub.has_answers(id))
    if Hub.is_cut_off(id) { continue }  // It was cut off meanwhile, so the line comes too late.
    return line else continue
  }
}

fn send_answers(edit connection: listener.Connection, answers: [Answer]) {
  for chunk in answers.chunks(answers_per_write) {
    connection.send(chunk.map(protocol.answer_line).join(""))
  }

  connection.mark_idle()
}

fn run_command(command: Command, edit subscription: Subscription?) -> Reply {
  // A question is asked for this connection's own subscriber, which alone gets the answer.
  claim before Hub.ask(id, _, _, _) { old subscription?.id == id }

  match command {
    :update(update) => Reply.done_unless(Hub.add_sample(update))
    :set_max_gap(child, max_gap) => Reply.done_unless(Hub.set_max_gap(child, max_gap))
    :unlink(child) => Reply.done_unless(Hub.unlink(child))
    :see(label, frame, sample) => match Hub.publish(label, frame, sample, Clock.monotonic()) {
      some(sighting) => :numbered(sighting.number)
      none => :refused(:out_of_numbers)
    }
    :ride(label, carrier, frame, sample) =>
      Hub.ride(label, carrier, frame, sample, Clock.monotonic())
    :forget(label) => Reply.done_unless(Hub.forget(label))
    :ask(label, time) => {
      id = subscription?.id else return :refused(:not_subscribed)
      Hub.ask(id, label, time, Clock.monotonic()) else fail TooSlow {}
    }
    :subscribe(frame) => {
      if subscription is not none { return :refused(:already_subscribed) }
      id = Hub.subscribe(frame) else return :refused(:too_many_subscribers)
      subscription = Subscription { id }
      :done
    }
  }
}

// The listener calls this whenever a connection ends, unless handle_connection returned normally.
pub fn send_goodbye(socket: net.Conn, reason: listener.EndReason) {
  word = match reason {
    :full => "full"
    :idle => "idle"
    :too_long => "too_long"
    :draining => "shutting_down"
    :stopped(_) | :closed | :aborted => return
  }

  _ = Net.write(socket, "bye {word}\n")
}
