// What a subscriber that falls behind is sent.
import tasks
import server/scenarios { send_sigterm, write_bytes, write_bytes_until }
import ../main { at, flood, receive, say, send, send_last, subscribe, tell, with_broker }

with scenarios

test "a subscriber that stops reading delays nobody, and what it does get has no holes" {
  set_time_limit(120s)
  with_broker(hold: "10s", () => {
    subscribe("arm")
    expect say("stalled", "subscribe arm") == "ok\n"
    for _ in 0..15 {
      expect send("camera", "see part arm 5 {at(0)}\n".repeat(1000)).lines().size == 1000
      expect receive("arm").lines().size == 1000
    }

    reply = write_bytes_until("stalled", "", 10s, _ => false)
    text = reply.bytes().utf8_lossy()
    count = text.lines().size - 1
    expect reply.is_closed() and 10_000 <= count < 15_000
    expect text
      == List.filled_by(count, i => "seen {i + 1} part arm 5 {at(0)}\n").join("") + "bye too_slow\n"
  })
}

// Starts a shutdown, and a second later starts to read.
fn receive_in_shutdown(connection: Str) -> Text {
  (_, text) = tasks.all(
    () => send_sigterm(),
    () => {
      _ = tasks.sleep(1s)
      send_last(connection, "")
    },
  )
  text
}

test "a subscriber that was cut off is told so, even if the broker shuts down first" {
  set_time_limit(120s)
  with_broker(hold: "10s", () => {
    subscribe("arm")
    flood(15)
    text = receive_in_shutdown("arm")
    expect text.lines().size < 15_000
    expect text.lines().last() == "bye too_slow"
  })
}

test "however a session ends, a subscriber gets every answer or is told that it was too slow" {
  set_time_limit(120s)
  thousands = each(3, 15)
  (last_words, reason) = each(
    ("wave\n", "bad_command"),
    ("x".repeat(1025) + "\n", "too_long"),
    ("unli", "idle"),
    ("", "shutting_down"),
  )
  with_broker(hold: "10s", () => {
    subscribe("arm")
    flood(thousands)
    text = if reason == "shutting_down" {
      receive_in_shutdown("arm")
    } else {
      send_last("arm", last_words)
    }

    has_all = text.count("seen") == 1000 * thousands
    expect has_all == (thousands == 3)
    expect text.lines().last() == "bye {if has_all { reason } else { "too_slow" }}"
  })
}

test "a subscriber that's cut off as it asks gets an answer for just the questions with an ok" {
  set_time_limit(120s)
  with_broker(hold: "10s", () => {
    tell("cell", ["ride bolt arm arm 0 {at(0)}"])
    subscribe("arm")

    // It reads nothing, so the broker stalls in sending with some of these lines still to run.
    expect write_bytes("arm", "where bolt 0\n".repeat(4000), 0s).bytes() == ""
    flood(11)

    text = send_last("arm", "")
    expect text.lines().last() == "bye too_slow"
    expect 0 < text.count("ok") < 4000 and text.count("ok") == text.count("found")
  })
}

test "no line of a subscriber's is run once it's cut off, even one that had already arrived" {
  set_time_limit(120s)
  with_broker(hold: "10s", () => {
    subscribe("arm")

    // It reads nothing, so the broker stalls in sending with some of these lines still to run.
    expect write_bytes("arm", "see part arm 5 {at(0)}\n".repeat(3000), 0s).bytes() == ""
    flood(11)

    reply = say("camera", "see part arm 5 {at(0)}")
    text = send_last("arm", "")
    expect text.lines().last() == "bye too_slow"
    expect 0 < text.count("ok") < 3000 and reply == "ok {text.count("ok") + 11_001}\n"
    expect say("camera", "see part arm 5 {at(0)}") == "ok {text.count("ok") + 11_002}\n"
  })
}
