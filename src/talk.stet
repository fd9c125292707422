// Runs a connection's lines: it reads each one, runs it and sends the reply, and sends a subscriber
// its answers in between. When one of these fails, src/session.stet ends the connection.
import server/listener
import ./hub { Hub, SubscriberId }
import ./protocol { Command }
import ./reply { Reply }
import ./request { Answer }
import ./turns

const max_line_size = 1024
const answers_per_write = 256

// However the connection ends, even in a panic, this is dropped, and that runs the cleanup.
pub unique type Subscription { pub readonly id: SubscriberId } cleanup Hub.unsubscribe(id)

// The subscriber has been cut off.
pub data TooSlow {}

pub fn run_next_command(edit connection: listener.Connection, edit subscription: Subscription?) {
  command = protocol.parse_command(next_line(edit connection, subscription?.id))
  connection.send(protocol.reply_line(run_command(command, edit subscription)))
  if command is :see(..) | :ride(..) { turns.give_way() }

  // An arm may only listen, and a camera may see nothing for hours. TCP keepalive drops the dead.
  connection.idle_timeout = forever
}

// Waits for the client's next line, and sends a subscriber its answers in the meantime.
fn next_line(edit connection: listener.Connection, subscriber: SubscriberId?) -> List<u8> {
  // Each batch that's taken is this subscriber's own, and is passed on for sending, once.
  claim before Hub.take_answers(id) { subscriber == id }
  claim send_answers.calls.size == Hub.take_answers.calls.size
  claim before send_answers(_, answers) {
    send_answers.calls.size + 1 == Hub.take_answers.calls.size
      and last Hub.take_answers returned batch
      and identical(answers, batch.answers)
  }

  connection.mark_idle()  // A shutdown doesn't wait for a connection that is between requests.
  id = subscriber else return connection.read_line(max_line_size)
  loop {
    batch = Hub.take_answers(id)
    send_answers(edit connection, batch.answers)
    if batch.is_last { fail TooSlow {} }  // Only a cut-off closes it while its lines are being run.
    line = connection.read_line_or(max_line_size, hub.wake_key(id), () => Hub.has_answers(id))
    if Hub.is_cut_off(id) { continue }  // It was cut off meanwhile, so the line comes too late.
    return line else continue
  }
}

pub fn send_answers(edit connection: listener.Connection, answers: [Answer]) {
  for chunk in answers.chunks(answers_per_write) {
    connection.send(chunk.map(protocol.answer_line).join(""))
  }

  connection.mark_idle()
}

fn run_command(command: Command, edit subscription: Subscription?) -> Reply {
  // A question is asked for this connection's own subscriber, which alone gets the answer.
  claim before Hub.ask(id, _, _, _) { old subscription?.id == id }

  match command {
    :update(update) => Reply.done_unless(Hub.add_sample(update))
    :set_max_gap(child, max_gap) => Reply.done_unless(Hub.set_max_gap(child, max_gap))
    :unlink(child) => Reply.done_unless(Hub.unlink(child))
    :see(label, frame, sample) => match Hub.publish(label, frame, sample, Clock.monotonic()) {
      some(number) => :numbered(number)
      none => :refused(:out_of_numbers)
    }
    :ride(label, carrier, frame, sample) =>
      Hub.ride(label, carrier, frame, sample, Clock.monotonic())
    :forget(label) => Reply.done_unless(Hub.forget(label))
    :ask(label, time) => {
      id = subscription?.id else return :refused(:not_subscribed)
      Hub.ask(id, label, time, Clock.monotonic()) else fail TooSlow {}
    }
    :subscribe(frame) => {
      if subscription is not none { return :refused(:already_subscribed) }
      id = Hub.subscribe(frame) else return :refused(:too_many_subscribers)
      subscription = Subscription { id }
      :done
    }
  }
}
