// How lines are read, and how a connection ends.
import server/scenarios { checkpoint, send_sigterm, wait, write_bytes }
import ../main { at, flood, receive, say, send, subscribe, tell, with_broker }

with scenarios

test "a line may have 1,024 bytes or end in a carriage return, but may not be empty" {
  with_broker(() => {
    expect say("cell", "unlink arm".pad_end(1024)) == "error no_link\n"
    expect say("cell", "unlink arm\r") == "error no_link\n"
    expect say("cell", "") == "bye bad_command\n"
  })
}

test "a subscriber that's partway through a line is still sent its answers" {
  with_broker(hold: "10s", () => {
    expect send("arm", "subscribe arm\nunli") == "ok\n"
    tell("camera", ["see part arm 5 {at(0)}"])
    expect receive("arm") == "seen 1 part arm 5 {at(0)}\n"
    expect say("arm", "nk arm") == "error no_link\n"
  })
}

test "a line that isn't a command closes the connection" {
  with_broker(hold: "10s", () => {
    reply = write_bytes("a", "wave arm\nmove arm floor 0 {at(0)}\n", 1s)
    expect reply.bytes() == "bye bad_command\n"
    expect reply.is_closed()
    expect say("b", "x".repeat(1025)) == "bye too_long\n"
  })
}

const held_notice = "missing 1 part floor 5 unlinked floor arm\n"

test "a subscriber's bad line first answers its held sightings" {
  (line, reason) = each(("wave", "bad_command"), ("x".repeat(1025), "too_long"))
  with_broker(hold: "10s", () => {
    subscribe("arm")
    tell("camera", ["see part floor 5 {at(0)}"])
    expect say("arm", line) == "{held_notice}bye {reason}\n"
  })
}

test "a shutdown doesn't wait for an idle client" {
  with_broker(hold: "10s", () => {
    expect say("a", "move arm floor 0 {at(0)}") == "ok\n"
    since = checkpoint()
    send_sigterm()
    expect since.exit_codes() == [0]
    elapsed_ms = checkpoint().at - since.at
    expect elapsed_ms < 1000
    expect receive("a") == "bye shutting_down\n"
  })
}

test "a shutdown first answers the held sightings" {
  with_broker(hold: "10s", () => {
    subscribe("arm")
    tell("camera", ["see part floor 5 {at(0)}"])
    send_sigterm()
    expect receive("arm") == "{held_notice}bye shutting_down\n"
  })
}

test "only a client that has never sent a command is dropped for its silence" {
  with_broker(hold: "10s", () => {
    subscribe("arm")
    expect say("camera", "see part arm 0 {at(0)}") == "ok 1\n"
    expect receive("stranger") == ""
    wait(5m)
    expect receive("stranger") == "bye idle\n"
    expect say("camera", "see part arm 1 {at(0)}") == "ok 2\n"
    expect receive("arm").lines().size == 2
  })
}

test "a subscriber that stalls in a line, or never reads again, is dropped after a minute" {
  with_broker(hold: "10s", () => {
    expect send("mumbler", "subscribe arm\nunli") == "ok\n"
    wait(61s)
    expect receive("mumbler") == "bye idle\n"

    subscribe("arm")
    flood(5)
    for i in 1..32 { subscribe("arm{i}") }

    expect say("extra", "subscribe extra") == "error too_many_subscribers\n"
    wait(2m)
    subscribe("extra")
  })
}

test "a client that takes over a minute to finish a line is dropped, though it's never silent" {
  first_line = each("", "unlink arm\n", "subscribe arm\n")
  with_broker(hold: "10s", () => {
    _ = send("mumbler", first_line)
    for pause in [25s, 25s, 15s] {
      tell("camera", ["see part arm 5 {at(0)}"])
      expect not send("mumbler", "u").contains("bye")
      wait(pause)
    }

    expect receive("mumbler") == "bye idle\n"
  })
}

test "each line has a minute of its own, even if the next one has always begun" {
  first_line = each("unlink arm\n", "subscribe arm\n")
  with_broker(hold: "10s", () => {
    _ = send("arm", first_line + "unli")
    for _ in 0..4 {
      wait(50s)
      expect send("arm", "nk arm\nunli") == "error no_link\n"
    }
  })
}
