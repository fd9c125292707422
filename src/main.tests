// These tests run the real main on a simulated network and clock, so a wait takes no time and a
// race can be repeated.
import tasks
import server/scenarios { checkpoint, close, send_sigterm, wait, write_bytes, write_bytes_until }

with scenarios

// Runs the scenario against a fresh broker. An option that's none is left out. Few tests wait out
// this hold, so an answer that arrives wasn't held until its deadline. One of 10 s is still long
// enough for several sends.
fn with_broker(hold: Str? = "10m", max_gap: Str? = none, scenario: fn()) {
  var settings: List<Str> = ["--listen", "127.0.0.1:8090"]
  if hold is some(time) { settings.extend(["--hold", time]) }
  if max_gap is some(time) { settings.extend(["--max-gap", time]) }
  scenarios.run(main, settings: settings, scenario)
}

// Sends text on the named connection, which stays open, and returns what arrives within a second.
fn send(connection: Str, text: Str) -> Text {
  write_bytes(connection, text, 1s).bytes().utf8_lossy()
}

fn receive(connection: Str) -> Text { send(connection, "") }

// Sends one line, and returns its reply along with any answers that arrive.
fn say(connection: Str, line: Str) -> Text { send(connection, "{line}\n") }

// Sends lines one at a time, each of which has to be accepted.
fn tell(connection: Str, lines: [Text]) {
  for line in lines { expect say(connection, line).starts_with("ok") }
}

// Subscribes on a connection that's named after the frame.
fn subscribe(frame: Str) { expect say(frame, "subscribe {frame}") == "ok\n" }

// A pose that's `x` along the x axis and isn't turned.
fn at(x: F64) -> Text { "{x} 0 0 0 0 0 1" }

test "devices share one tree, and a refusal leaves the connection open" {
  with_broker(hold: "10s", () => {
    expect say("a", "move arm floor 0 {at(0)}") == "ok\n"
    expect say("b", "move arm wall 0 {at(0)}") == "error has_parent floor\n"
    expect say("b", "move floor arm 0 {at(0)}") == "error forms_loop\n"
    expect say("b", "move hand arm 20 {at(0)}") == "ok\n"
    expect say("a", "move hand arm 10 {at(0)}") == "error out_of_order\n"
  })
}

test "when three devices each add a side of a loop at once, just one is refused" {
  with_broker(hold: "10s", () => {
    replies = simulate(
      only: [],
      () => tasks.map_index(3, i => say("device{i}", "move frame{i} frame{(i + 1) % 3} 0 {at(0)}")),
    )
    expect replies.sorted() == ["error forms_loop\n", "ok\n", "ok\n"]
  })
}

test "each subscriber gets a sighting in its own frame, or a notice" {
  with_broker(hold: "10s", () => {
    for frame in ["floor", "left", "right", "cart"] { subscribe(frame) }

    tell("arms", ["move left floor 100 {at(10)}", "move left floor 200 {at(20)}"])
    tell("arms", ["move right floor 160 {at(50)}"])
    expect say("camera", "see part floor 150 {at(100)}") == "ok 1\n"
    expect receive("floor") == "seen 1 part floor 150 {at(100)}\n"
    expect receive("left") == "seen 1 part floor 150 {at(85)}\n"
    expect receive("right") == "missing 1 part floor 150 too_old right floor\n"
    wait(10s)
    expect receive("cart") == "missing 1 part floor 150 unlinked floor cart\n"
    expect receive("camera") + receive("arms") == ""
  })
}

test "a wrist turns the shortest way between samples about different axes" {
  with_broker(hold: "10s", () => {
    subscribe("floor")
    expect say("robot", "move w floor 0 0 0 0 0.707106781 0 0 0.707106781") == "ok\n"
    expect say("robot", "move w floor 100 0 0 0 0 0 0.707106781 0.707106781") == "ok\n"
    tell("camera", ["see part w 50 {at(1)}"])
    (position, rotation) =
      ("0.666666667 0.666666667 0.333333333", "0.40824829 0 0.40824829 0.816496581")
    expect receive("floor") == "seen 1 part w 50 {position} {rotation}\n"
  })
}

test "a fixed link isn't waited for, and a new calibration leaves the past alone" {
  with_broker(hold: "10s", () => {
    subscribe("floor")
    expect say("camera", "fix camera floor 0 {at(5)}") == "ok\n"
    expect say("camera", "fix camera floor 1000 {at(6)}") == "ok\n"
    tell("camera", ["see part camera 999 {at(1)}", "see part camera 9000 {at(1)}"])
    expect receive("floor") == "seen 1 part camera 999 {at(6)}\nseen 2 part camera 9000 {at(7)}\n"
  })
}

test "a link can't change between moving and fixed" {
  with_broker(hold: "10s", () => {
    tell("a", ["fix camera floor 0 {at(0)}", "move arm floor 0 {at(0)}"])
    expect say("a", "move camera floor 1 {at(0)}") == "error is_fixed\n"
    expect say("a", "fix arm floor 1 {at(0)}") == "error is_moving\n"
  })
}

test "a tool moves to another arm, and its new link isn't used for earlier sightings" {
  with_broker(hold: "10s", () => {
    subscribe("right")
    tell("robot", ["move left right 0 {at(10)}", "move left right 900 {at(10)}"])
    tell("robot", ["move tool left 100 {at(1)}"])
    tell("camera", ["see part tool 200 {at(0)}", "see part tool 300 {at(0)}"])
    expect send("robot", "unlink tool\nunlink tool\n") == "ok\nerror no_link\n"
    expect receive("right") == ""

    expect say("robot", "move tool right 300 {at(2)}") == "ok\n"
    expect receive("right")
      == "missing 1 part tool 200 too_old tool right\nseen 2 part tool 300 {at(2)}\n"
  })
}

test "a notice names what is missing when it's sent" {
  with_broker(hold: "10s", () => {
    subscribe("arm")
    tell("robot", ["move arm floor 0 {at(0)}"])
    tell("camera", ["see part floor 5 {at(0)}"])
    tell("robot", ["unlink arm"])
    wait(10s)
    expect receive("arm") == "missing 1 part floor 5 unlinked floor arm\n"
  })
}

test "a sighting waits for each late link on its path, and only for those" {
  with_broker(hold: "10s", () => {
    subscribe("arm")
    subscribe("gripper")
    tell("robot", ["move arm floor 100 {at(10)}", "move gripper arm 100 {at(1)}"])
    expect say("camera", "see part floor 150 {at(100)}") == "ok 1\n"
    tell("robot", ["move arm floor 140 {at(10)}"])
    expect receive("arm") == ""

    tell("robot", ["move arm floor 160 {at(20)}"])
    expect receive("arm") == "seen 1 part floor 150 {at(85)}\n"
    expect receive("gripper") == ""

    tell("robot", ["move gripper arm 150 {at(2)}"])
    expect receive("gripper") == "seen 1 part floor 150 {at(83)}\n"
    wait(20s)
    expect receive("arm") + receive("gripper") == ""
  })
}

test "a sighting waits for a link's first sample, which may come too late in time" {
  with_broker(hold: "10s", () => {
    subscribe("arm")
    tell("camera", ["see part floor 99 {at(0)}", "see part floor 100 {at(0)}"])
    tell("robot", ["move arm floor 100 {at(10)}"])
    expect receive("arm")
      == "missing 1 part floor 99 too_old arm floor\nseen 2 part floor 100 {at(-10)}\n"
  })
}

test "a sighting from the far future delays no other, and gets one notice" {
  with_broker(hold: "10s", () => {
    subscribe("arm")
    tell("robot", ["move arm floor 100 {at(0)}"])
    tell("camera", ["see part floor 9223372036854775807 {at(0)}", "see part floor 100 {at(0)}"])
    expect receive("arm") == "seen 2 part floor 100 {at(0)}\n"
    wait(10s)
    expect receive("arm") == "missing 1 part floor 9223372036854775807 late arm floor\n"
    tell("robot", ["move arm floor 9223372036854775807 {at(0)}"])
    expect receive("arm") == ""
  })
}

test "by default, each sighting is held for 250 ms" {
  with_broker(hold: none, () => {
    subscribe("arm")

    for number in 1..=2 {
      tell("camera", ["see part floor 1 {at(0)}"])  // This returns 100 ms after its reply.
      expect write_bytes("arm", "", 140ms).bytes() == ""
      expect write_bytes("arm", "", 20ms).bytes()
        == "missing {number} part floor 1 unlinked floor arm\n"
    }
  })
}

test "each held sighting has its own deadline" {
  with_broker(hold: "10s", () => {
    subscribe("arm")
    tell("camera", ["see part floor 2 {at(0)}"])
    wait(5s)
    tell("camera", ["see part floor 1 {at(0)}"])
    wait(5s)
    expect receive("arm") == "missing 1 part floor 2 unlinked floor arm\n"
    wait(5s)
    expect receive("arm") == "missing 2 part floor 1 unlinked floor arm\n"
  })
}

test "when cameras and an arm publish at once, each sighting is converted once" {
  with_broker(hold: "10s", () => {
    subscribe("arm")
    tell("robot", ["move arm floor 0 {at(0)}"])
    simulate(only: [], () => {
      _ = tasks.map_index(3, i => {
        if i == 0 {
          say("robot", "move arm floor 10 {at(10)}")
        } else {
          say("camera{i}", "see part floor 4 {at(0)}")
        }
      })
    })

    expect receive("arm").lines().sorted()
      == ["seen 1 part floor 4 {at(-4)}", "seen 2 part floor 4 {at(-4)}"]
    wait(20s)
    expect receive("arm") == ""
  })
}

test "a subscription starts with the next sighting, and a connection has only one" {
  with_broker(hold: "10s", () => {
    expect say("arm", "see part arm 0 {at(0)}") == "ok 1\n"
    subscribe("arm")
    expect say("arm", "subscribe floor") == "error already_subscribed\n"
    expect say("arm", "see part arm 5 {at(0)}") == "ok 2\nseen 2 part arm 5 {at(0)}\n"
  })
}

test "a link outlasts its device's connection" {
  with_broker(hold: "10s", () => {
    subscribe("arm")
    tell("robot", ["move arm floor 0 {at(0)}"])
    tell("camera", ["see part floor 5 {at(0)}"])
    close("robot")
    wait(1s)
    expect say("robot", "move arm floor 10 {at(10)}") == "ok\n"
    expect receive("arm") == "seen 1 part floor 5 {at(-5)}\n"
  })
}

test "a subscriber gets nothing that was held for the one whose place it took" {
  with_broker(hold: "10s", () => {
    subscribe("arm")
    subscribe("cart")
    tell("camera", ["see part floor 5 {at(0)}"])
    close("arm")
    wait(1s)
    subscribe("crane")
    wait(10s)
    expect receive("crane") == ""
    expect receive("cart") == "missing 1 part floor 5 unlinked floor cart\n"
  })
}

test "with no hold, a late link is named at once" {
  with_broker(hold: "0ms", () => {
    subscribe("arm")
    tell("robot", ["move arm floor 0 {at(0)}"])
    expect say("arm", "see part floor 5 {at(0)}") == "ok 1\nmissing 1 part floor 5 late arm floor\n"
  })
}

test "a subscriber that leaves makes room for another" {
  with_broker(hold: "10s", () => {
    for i in 0..32 { subscribe("arm{i}") }

    expect say("extra", "subscribe extra") == "error too_many_subscribers\n"
    close("arm7")
    wait(1s)
    subscribe("extra")
  })
}

test "only a client that has never sent a command is dropped for its silence" {
  with_broker(hold: "10s", () => {
    subscribe("arm")
    expect say("camera", "see part arm 0 {at(0)}") == "ok 1\n"
    expect receive("stranger") == ""
    wait(5m)
    expect receive("stranger") == "bye idle\n"
    expect say("camera", "see part arm 1 {at(0)}") == "ok 2\n"
    expect receive("arm").lines().size == 2
  })
}

test "a line that isn't a command closes the connection" {
  with_broker(hold: "10s", () => {
    reply = write_bytes("a", "wave arm\nmove arm floor 0 {at(0)}\n", 1s)
    expect reply.bytes() == "bye bad_command\n"
    expect reply.is_closed()
    expect say("b", "x".repeat(1025)) == "bye too_long\n"
  })
}

test "a shutdown doesn't wait for an idle client" {
  with_broker(hold: "10s", () => {
    expect say("a", "move arm floor 0 {at(0)}") == "ok\n"
    since = checkpoint()
    send_sigterm()
    expect since.exit_codes() == [0]
    elapsed_ms = checkpoint().at - since.at
    expect elapsed_ms < 1000
    expect receive("a") == "bye shutting_down\n"
  })
}

const held_notice = "missing 1 part floor 5 unlinked floor arm\n"

test "a shutdown first answers the held sightings" {
  with_broker(hold: "10s", () => {
    subscribe("arm")
    tell("camera", ["see part floor 5 {at(0)}"])
    send_sigterm()
    expect receive("arm") == "{held_notice}bye shutting_down\n"
  })
}

test "a subscriber's bad line first answers its held sightings" {
  (line, reason) = each(("wave", "bad_command"), ("x".repeat(1025), "too_long"))
  with_broker(hold: "10s", () => {
    subscribe("arm")
    tell("camera", ["see part floor 5 {at(0)}"])
    expect say("arm", line) == "{held_notice}bye {reason}\n"
  })
}

test "a subscriber that's partway through a line is still sent its answers" {
  with_broker(hold: "10s", () => {
    expect send("arm", "subscribe arm\nunli") == "ok\n"
    tell("camera", ["see part arm 5 {at(0)}"])
    expect receive("arm") == "seen 1 part arm 5 {at(0)}\n"
    expect say("arm", "nk arm") == "error no_link\n"
  })
}

test "a subscriber that stops reading delays nobody, and what it does get has no holes" {
  set_time_limit(120s)
  with_broker(hold: "10s", () => {
    subscribe("arm")
    expect say("stalled", "subscribe arm") == "ok\n"
    for _ in 0..15 {
      expect send("camera", "see part arm 5 {at(0)}\n".repeat(1000)).lines().size == 1000
      expect receive("arm").lines().size == 1000
    }

    reply = write_bytes_until("stalled", "", 10s, _ => false)
    text = reply.bytes().utf8_lossy()
    count = text.lines().size - 1
    expect reply.is_closed() and 10_000 <= count < 15_000
    expect text
      == List.filled_by(count, i => "seen {i + 1} part arm 5 {at(0)}\n").join("") + "bye too_slow\n"
  })
}

// A camera publishes sightings in the arm's frame, while nobody reads them.
fn flood(thousands: Int) {
  for _ in 0..thousands { _ = send("camera", "see part arm 5 {at(0)}\n".repeat(1000)) }
}

// Sends text, and returns all that arrives until the broker closes the connection.
fn send_last(connection: Str, text: Str) -> Text {
  reply = write_bytes_until(connection, text, 2m, _ => false)
  expect reply.is_closed()
  reply.bytes().utf8_lossy()
}

// Starts a shutdown, and a second later starts to read.
fn receive_in_shutdown(connection: Str) -> Text {
  (_, text) = tasks.all(
    () => send_sigterm(),
    () => {
      _ = tasks.sleep(1s)
      send_last(connection, "")
    },
  )
  text
}

test "a subscriber that was cut off is told so, even if the broker shuts down first" {
  set_time_limit(120s)
  with_broker(hold: "10s", () => {
    subscribe("arm")
    flood(15)
    text = receive_in_shutdown("arm")
    expect text.lines().size < 15_000
    expect text.lines().last() == "bye too_slow"
  })
}

test "however a session ends, a subscriber gets every answer or is told that it was too slow" {
  set_time_limit(120s)
  thousands = each(3, 15)
  (last_words, reason) = each(
    ("wave\n", "bad_command"),
    ("x".repeat(1025) + "\n", "too_long"),
    ("unli", "idle"),
    ("", "shutting_down"),
  )
  with_broker(hold: "10s", () => {
    subscribe("arm")
    flood(thousands)
    text = if reason == "shutting_down" {
      receive_in_shutdown("arm")
    } else {
      send_last("arm", last_words)
    }

    has_all = text.count("seen") == 1000 * thousands
    expect has_all == (thousands == 3)
    expect text.lines().last() == "bye {if has_all { reason } else { "too_slow" }}"
  })
}

test "a sighting that there's no room to hold gets its notice at once" {
  with_broker(hold: "10s", () => {
    subscribe("arm")
    _ = send("camera", "see part floor 5 {at(0)}\n".repeat(513))
    expect receive("arm") == "missing 513 part floor 5 unlinked floor arm\n"
    tell("robot", ["move arm floor 5 {at(0)}"])
    expect receive("arm")
      == List.filled_by(512, i => "seen {i + 1} part floor 5 {at(0)}\n").join("")
  })
}

test "a subscriber that stalls in a line, or never reads again, is dropped after a minute" {
  with_broker(hold: "10s", () => {
    expect send("mumbler", "subscribe arm\nunli") == "ok\n"
    wait(61s)
    expect receive("mumbler") == "bye idle\n"

    subscribe("arm")
    flood(5)
    for i in 1..32 { subscribe("arm{i}") }

    expect say("extra", "subscribe extra") == "error too_many_subscribers\n"
    wait(2m)
    subscribe("extra")
  })
}

test "a client that takes over a minute to finish a line is dropped, though it's never silent" {
  first_line = each("", "unlink arm\n", "subscribe arm\n")
  with_broker(hold: "10s", () => {
    _ = send("mumbler", first_line)
    for pause in [25s, 25s, 15s] {
      tell("camera", ["see part arm 5 {at(0)}"])
      expect not send("mumbler", "u").contains("bye")
      wait(pause)
    }

    expect receive("mumbler") == "bye idle\n"
  })
}

test "each line has a minute of its own, even if the next one has always begun" {
  first_line = each("unlink arm\n", "subscribe arm\n")
  with_broker(hold: "10s", () => {
    _ = send("arm", first_line + "unli")
    for _ in 0..4 {
      wait(50s)
      expect send("arm", "nk arm\nunli") == "error no_link\n"
    }
  })
}

test "a sighting from an arm's outage gets a notice, and the link works again afterward" {
  with_broker(() => {
    subscribe("gripper")
    expect say("robot", "move gripper floor 1000000 {at(0)}") == "ok\n"
    expect say("camera", "see part floor 1500000 {at(1)}") == "ok 1\n"
    expect receive("gripper") == ""

    expect say("robot", "move gripper floor 2000000 {at(0)}") == "ok\n"
    expect receive("gripper") == "missing 1 part floor 1500000 gap gripper floor\n"

    expect say("robot", "move gripper floor 2004000 {at(0.5)}") == "ok\n"
    expect say("camera", "see part floor 2002000 {at(1)}") == "ok 2\n"
    expect receive("gripper") == "seen 2 part floor 2002000 {at(0.75)}\n"
  })
}

test "after a far-future sample, sightings get a notice until the link is unlinked" {
  with_broker(() => {
    subscribe("floor")
    expect say("belt", "move belt floor 1000000 {at(0)}") == "ok\n"
    expect say("belt", "move belt floor 9000000000000000 {at(0.01)}") == "ok\n"
    real_sample = "move belt floor 2000000 {at(0.5)}"
    expect say("belt", real_sample) == "error out_of_order\n"
    expect say("belt", "see part belt 2000000 {at(0)}") == "ok 1\n"
    expect receive("floor") == "missing 1 part belt 2000000 gap belt floor\n"

    expect send("belt", "unlink belt\n{real_sample}\n") == "ok\nok\n"
    expect say("belt", "see part belt 2000000 {at(0)}") == "ok 2\n"
    expect receive("floor") == "seen 2 part belt 2000000 {at(0.5)}\n"
  })
}

// Sends samples 100 ms apart and then 1 µs more than that, and looks at and between them.
fn check_edges(halfway_answer: Str) {
  subscribe("floor")
  for x, time in [0, 100000, 200001] {
    expect say("belt", "move belt floor {time} {at(F64(x))}") == "ok\n"
  }

  for time in [50000, 100000, 200001, 100001, 200000] {
    tell("camera", ["see part belt {time} {at(0)}"])
  }

  expect receive("floor").lines() == [
    halfway_answer,
    "seen 2 part belt 100000 {at(1)}",
    "seen 3 part belt 200001 {at(2)}",
    "missing 4 part belt 100001 gap belt floor",
    "missing 5 part belt 200000 gap belt floor",
  ]
}

test "by default, samples may be just 100 ms apart, and a sample's own time is always covered" {
  with_broker(() => check_edges("seen 1 part belt 50000 {at(0.5)}"))
}

test "with a longest gap of zero, only a sample's own time is covered" {
  with_broker(max_gap: "0s", () => check_edges("missing 1 part belt 50000 gap belt floor"))
}

test "a longer --max-gap bridges an outage" {
  with_broker(max_gap: "1s", () => {
    subscribe("gripper")
    tell("robot", ["move gripper floor 1000000 {at(0)}"])
    tell("camera", ["see part floor 1500000 {at(1)}"])
    tell("robot", ["move gripper floor 2000000 {at(0)}"])
    expect receive("gripper") == "seen 1 part floor 1500000 {at(1)}\n"
  })
}

test "a gap ends a hold that was for another link, with one notice" {
  with_broker(() => {
    subscribe("arm")
    tell("belt", ["move belt floor 0 {at(0)}"])
    tell("robot", ["move arm floor 0 {at(0)}"])
    tell("camera", ["see part belt 50000 {at(0)}"])
    expect receive("arm") == ""

    expect say("robot", "move arm floor 500000 {at(0)}") == "ok\n"
    expect receive("arm") == "missing 1 part belt 50000 gap arm floor\n"
    expect say("belt", "move belt floor 60000 {at(0)}") == "ok\n"
    wait(11m)
    expect receive("arm") == ""
  })
}

test "a gap is named after a link that's too old, and ahead of one that's late" {
  with_broker(() => {
    subscribe("arm")
    tell("belt", ["move belt floor 0 {at(0)}", "move belt floor 900000 {at(0)}"])
    tell("robot", ["move arm floor 300000 {at(0)}", "move arm floor 600000 {at(0)}"])
    for time in [200000, 400000, 700000] { tell("camera", ["see part belt {time} {at(0)}"]) }

    expect receive("arm").lines() == [
      "missing 1 part belt 200000 too_old arm floor",
      "missing 2 part belt 400000 gap belt floor",
      "missing 3 part belt 700000 gap belt floor",
    ]
  })
}

test "a fixed link has no gaps, and one off the path doesn't matter" {
  with_broker(() => {
    subscribe("cart")
    tell("cart", ["move cart floor 0 {at(0)}", "move cart floor 9000000 {at(5)}"])
    expect say("camera", "fix camera cart 0 {at(1)}") == "ok\n"
    expect say("camera", "fix camera cart 9000000 {at(2)}") == "ok\n"
    expect say("camera", "see part camera 4000000 {at(0.5)}") == "ok 1\n"
    expect receive("cart") == "seen 1 part camera 4000000 {at(1.5)}\n"
  })
}

test "the largest times leave a gap, even if the longest gap is over a century" {
  with_broker(max_gap: "1000000h", () => {
    subscribe("floor")
    tell("belt", ["move belt floor 0 {at(0)}", "move belt floor 9223372036854775807 {at(1)}"])
    tell("camera", ["see part belt 1 {at(0)}", "see part belt 9223372036854775807 {at(0)}"])
    expect receive("floor").lines()
      == ["missing 1 part belt 1 gap belt floor", "seen 2 part belt 9223372036854775807 {at(1)}"]
  })
}

test "when an arm comes back as cameras publish, each sighting from its outage gets one notice" {
  with_broker(() => {
    subscribe("arm")
    tell("robot", ["move arm floor 0 {at(0)}"])
    simulate(only: [], () => {
      _ = tasks.map_index(3, i => {
        if i == 0 {
          say("robot", "move arm floor 1000000 {at(0)}")
        } else {
          say("camera{i}", "see part floor 4 {at(0)}")
        }
      })
    })

    expect receive("arm").lines().sorted()
      == ["missing 1 part floor 4 gap arm floor", "missing 2 part floor 4 gap arm floor"]

    // Any that was still held would come first.
    expect say("arm", "wave") == "bye bad_command\n"
  })
}

// The camera sees a bolt on the belt.
fn bolt_ride(time: Int) -> Text { "ride bolt belt cam {time} {at(0.25)}" }

// A camera, and a belt and a gripper whose samples reach 200000. The gripper has a subscriber.
fn set_up_conveyor() {
  expect say("cell", "fix cam floor 0 {at(1)}") == "ok\n"
  for (time, belt, gripper) in [(0, 0.0, 3.0), (100000, 0.5, 3.0), (200000, 1.0, 2.5)] {
    expect say("cell", "move belt floor {time} {at(belt)}") == "ok\n"
    expect say("cell", "move gripper floor {time} {at(gripper)}") == "ok\n"
  }

  subscribe("gripper")
}

test "a ride is published as a sighting is, unless it's earlier than its part's last" {
  with_broker(() => {
    set_up_conveyor()
    expect say("cell", "see bolt cam 200000 {at(5)}") + say("cell", bolt_ride(50000))
      == "ok 1\nok 2\n"
    expect say("cell", bolt_ride(49999)) == "error out_of_order\n"
    expect say("cell", bolt_ride(50000)) == "ok 3\n"
    expect say("cell", "forget bolt") + say("cell", "forget bolt") == "ok\nerror no_part\n"
    expect say("cell", bolt_ride(0)) == "ok 4\n"
    expect receive("gripper").lines() == [
      "seen 1 bolt cam 200000 {at(3.5)}",
      "seen 2 bolt cam 50000 {at(-1.75)}",
      "seen 3 bolt cam 50000 {at(-1.75)}",
      "seen 4 bolt cam 0 {at(-1.75)}",
    ]
  })
}

test "an arm finds a part where the belt has taken it, and nobody else is told" {
  with_broker(() => {
    set_up_conveyor()
    subscribe("floor")
    expect say("cell", bolt_ride(50000)) == "ok 1\n"
    expect receive("gripper") == "seen 1 bolt cam 50000 {at(-1.75)}\n"
    expect receive("floor") == "seen 1 bolt cam 50000 {at(1.25)}\n"
    expect say("gripper", "where bolt 150000") == "ok 1\nfound 1 bolt belt 150000 {at(-1)}\n"
    expect receive("floor") == ""
    expect say("floor", "where bolt 200000") == "ok 1\nfound 1 bolt belt 200000 {at(2)}\n"

    expect say("cell", "see bolt cam 200000 {at(5)}") == "ok 2\n"
    expect receive("gripper") == "seen 2 bolt cam 200000 {at(3.5)}\n"
    expect say("gripper", "where bolt 150000") == "ok 2\nfound 2 bolt belt 150000 {at(-1)}\n"
  })
}

test "a part turns with a turntable" {
  with_broker(() => {
    set_up_conveyor()
    quarter_turn = "0 0 0.707106781 0.707106781"
    tell("cell", ["move table floor 0 {at(0)}", "move table floor 100000 0 0 0 {quarter_turn}"])
    expect say("cell", "ride cup table cam 0 {at(0)}") == "ok 1\n"
    _ = receive("gripper")
    expect say("gripper", "where cup 100000")
      == "ok 1\nfound 1 cup table 100000 -3 1 0 {quarter_turn}\n"
  })
}

test "a question waits for its ride, even if the part is forgotten" {
  with_broker(() => {
    set_up_conveyor()
    expect say("cell", bolt_ride(250000)) + say("gripper", "where bolt 300000") == "ok 1\nok 1\n"
    expect say("cell", "forget bolt") + say("cell", "move gripper floor 300000 {at(2.5)}")
      == "ok\nok\n"
    expect receive("gripper") == "seen 1 bolt cam 250000 {at(-1.25)}\n"
    expect say("cell", "move belt floor 300000 {at(1.5)}") == "ok\n"
    expect receive("gripper") == "found 1 bolt belt 300000 {at(-1)}\n"
    expect say("gripper", "where bolt 300000") == "error no_part\n"
  })
}

// The bolt has a place from its first ride, and the belt is late for its second.
fn ride_ahead_of_belt() {
  expect say("cell", bolt_ride(50000))
      + say("cell", "move gripper floor 300000 {at(2.5)}")
      + say("cell", bolt_ride(250000))
    == "ok 1\nok\nok 2\n"
  expect receive("gripper").count("seen") == 2
}

test "a ride that falls in a gap is unplaced, and the one before it isn't used" {
  with_broker(() => {
    set_up_conveyor()
    ride_ahead_of_belt()
    expect say("gripper", "where bolt 300000") == "ok 1\n"
    expect say("cell", "move belt floor 400000 {at(2)}") == "ok\n"
    expect receive("gripper") == "lost 1 bolt belt 300000 unplaced gap belt floor\n"
  })
}

test "with no hold, a ride whose link is late is unplaced at once, and for good" {
  with_broker(hold: "0s", () => {
    set_up_conveyor()
    ride_ahead_of_belt()
    expect say("gripper", "where bolt 300000")
      == "ok 1\nlost 1 bolt belt 300000 unplaced late belt floor\n"
    expect say("cell", "move belt floor 300000 {at(1.5)}") == "ok\n"
    expect say("gripper", "where bolt 300000")
      == "ok 2\nlost 2 bolt belt 300000 unplaced late belt floor\n"
  })
}

test "a place outlasts the links and samples that it came from" {
  with_broker(() => {
    set_up_conveyor()
    expect say("cell", bolt_ride(50000)) + say("cell", "unlink cam") == "ok 1\nok\n"
    samples = List.filled_by(4096, i => "move belt floor {200001 + i} {at(1)}\n")
    expect send("cell", samples.join("")) == "ok\n".repeat(4096)
    expect say("cell", "move gripper floor 300000 {at(2.5)}") == "ok\n"
    _ = receive("gripper")
    expect say("gripper", "where bolt 204096") == "ok 1\nfound 1 bolt belt 204096 {at(-0.5)}\n"
    expect say("gripper", "where bolt 150000")
      == "ok 2\nlost 2 bolt belt 150000 too_old belt floor\n"
  })
}

test "a part moves into the gripper, and an earlier ride can't put it back" {
  with_broker(() => {
    set_up_conveyor()
    expect say("cell", bolt_ride(50000)) + say("cell", "ride bolt gripper gripper 200000 {at(0.1)}")
      == "ok 1\nok 2\n"
    _ = receive("gripper")
    expect say("cell", bolt_ride(150000)) + receive("gripper") == "error out_of_order\n"
    expect say("gripper", "where bolt 199999") == "error too_early\n"
    expect say("gripper", "where bolt 900000") == "ok 1\nfound 1 bolt gripper 900000 {at(0.1)}\n"

    expect say("cell", "ride bolt gripper gripper 200000 {at(0.2)}") == "ok 3\n"
    _ = receive("gripper")
    expect say("gripper", "where bolt 200000") == "ok 2\nfound 2 bolt gripper 200000 {at(0.2)}\n"
  })
}

test "a question needs a subscription and a part, and nothing is predicted for it" {
  with_broker(() => {
    set_up_conveyor()
    expect say("cell", "where bolt 0") == "error not_subscribed\n"
    expect say("gripper", "where bolt 0") + say("cell", "forget bolt")
      == "error no_part\nerror no_part\n"
    expect say("cell", bolt_ride(50000)) == "ok 1\n"
    _ = receive("gripper")
    expect say("gripper", "where bolt 200001") == "ok 1\n"
    expect say("gripper", "where bolt soon")
      == "lost 1 bolt belt 200001 late belt floor\nbye bad_time\n"
  })
}

test "the 4,097th part drops the one whose last ride came longest ago" {
  set_time_limit(120s)
  with_broker(() => {
    set_up_conveyor()
    numbers = List.filled_by(4096, i => i + 1) + [1, 4097]
    rides = numbers.map(number => "ride p{number} belt belt 0 {at(0)}\n")
    expect send("cell", rides.join("")).count("ok") == 4098
    expect receive("gripper").count("seen") == 4098
    expect say("gripper", "where p2 0") == "error no_part\n"
    for i, label in ["p1", "p3", "p4097"] {
      expect say("gripper", "where {label} 0")
        == "ok {i + 1}\nfound {i + 1} {label} belt 0 {at(-3)}\n"
    }
  })
}

test "a ride waits for just the hold with no subscribers, and outlasts its connection" {
  (pause, answer) = each(
    (9s, "found 1 bolt belt 10 {at(5)}"),
    (11s, "lost 1 bolt belt 10 unplaced unlinked floor belt"),
  )
  with_broker(hold: "10s", () => {
    expect say("cell", "ride bolt belt floor 10 {at(5)}") == "ok 1\n"
    close("cell")
    wait(pause)
    tell("belt", ["move belt floor 10 {at(2)}"])
    subscribe("floor")
    expect say("floor", "where bolt 10") == "ok 1\n{answer}\n"
  })
}

test "a question stops waiting when its ride does" {
  with_broker(hold: "10s", () => {
    set_up_conveyor()
    ride_ahead_of_belt()
    wait(5s)
    expect say("gripper", "where bolt 300000") + say("cell", "forget bolt") == "ok 1\nok\n"
    wait(5s)
    expect receive("gripper") == "lost 1 bolt belt 300000 unplaced late belt floor\n"
  })
}

test "a question has one hold in all, for its ride and then for its own links" {
  with_broker(hold: "10s", () => {
    set_up_conveyor()
    ride_ahead_of_belt()
    wait(4s)
    expect say("gripper", "where bolt 900000") == "ok 1\n"
    wait(4s)
    expect say("cell", "move belt floor 300000 {at(1.5)}") == "ok\n"
    wait(4s)
    expect receive("gripper") == ""  // This takes a second.
    wait(1s)
    expect receive("gripper") == "lost 1 bolt belt 900000 late belt floor\n"
  })
}

test "a question's hold ends when nothing else is waiting" {
  with_broker(hold: "10s", () => {
    set_up_conveyor()
    tell("cell", [bolt_ride(50000)])
    _ = receive("gripper")
    expect say("gripper", "where bolt 200001") == "ok 1\n"
    wait(10s)
    expect receive("gripper") == "lost 1 bolt belt 200001 late belt floor\n"
  })
}

test "with no hold, neither a ride nor a question waits for a sample that's right behind it" {
  with_broker(hold: "0s", () => {
    set_up_conveyor()
    tell("cell", ["move gripper floor 300000 {at(2.5)}", bolt_ride(50000)])
    _ = send("cell", "ride nut belt cam 210000 {at(0.25)}\nmove belt floor 210000 {at(1)}\n")
    _ = receive("gripper")
    expect say("gripper", "where nut 210000")
      == "ok 1\nlost 1 nut belt 210000 unplaced late belt floor\n"
    expect send("gripper", "where bolt 220000\nmove belt floor 220000 {at(1)}\n")
      == "ok 2\nlost 2 bolt belt 220000 late belt floor\nok\n"
  })
}

test "questions share a subscriber's holds with sightings, and rides use none" {
  with_broker(() => {
    set_up_conveyor()
    ride_ahead_of_belt()
    _ = send("cell", "see nut belt 300000 {at(0)}\n".repeat(510))
    expect say("gripper", "where bolt 300000") + say("gripper", "where bolt 300000")
      == "ok 1\nok 2\n"
    expect say("gripper", "where bolt 300000")
      == "ok 3\nlost 3 bolt belt 300000 unplaced late belt floor\n"
    expect say("cell", "see nut belt 300000 {at(0)}") == "ok 513\n"
    expect receive("gripper") == "missing 513 nut belt 300000 late belt floor\n"

    // The ride itself went on waiting.
    tell("cell", ["move belt floor 300000 {at(1.5)}"])
    expect receive("gripper").lines().filter(line => not line.starts_with("seen"))
      == ["found 1 bolt belt 300000 {at(-1)}", "found 2 bolt belt 300000 {at(-1)}"]
    expect say("gripper", "where bolt 300000") == "ok 4\nfound 4 bolt belt 300000 {at(-1)}\n"
  })
}

test "a shutdown answers a question with what its ride lacks by then" {
  with_broker(() => {
    set_up_conveyor()
    ride_ahead_of_belt()
    expect say("gripper", "where bolt 300000") + say("cell", "unlink cam") == "ok 1\nok\n"
    send_sigterm()
    expect receive("gripper")
      == "lost 1 bolt belt 300000 unplaced unlinked cam floor\nbye shutting_down\n"
  })
}

test "a subscriber gets none of the questions of the one whose place it took" {
  with_broker(() => {
    set_up_conveyor()
    ride_ahead_of_belt()
    expect say("gripper", "where bolt 300000") == "ok 1\n"
    close("gripper")
    wait(1s)
    subscribe("floor")
    tell("cell", ["move belt floor 300000 {at(1.5)}"])
    expect say("floor", "where bolt 300000") == "ok 1\nfound 1 bolt belt 300000 {at(1.5)}\n"
  })
}

test "a subscriber that's cut off as it asks gets an answer for just the questions with an ok" {
  set_time_limit(120s)
  with_broker(hold: "10s", () => {
    tell("cell", ["ride bolt arm arm 0 {at(0)}"])
    subscribe("arm")

    // It reads nothing, so the broker stalls in sending with some of these lines still to run.
    expect write_bytes("arm", "where bolt 0\n".repeat(4000), 0s).bytes() == ""
    flood(11)

    text = send_last("arm", "")
    expect text.lines().last() == "bye too_slow"
    expect 0 < text.count("ok") < 4000 and text.count("ok") == text.count("found")
  })
}

test "no line of a subscriber's is run once it's cut off, even one that had already arrived" {
  set_time_limit(120s)
  with_broker(hold: "10s", () => {
    subscribe("arm")

    // It reads nothing, so the broker stalls in sending with some of these lines still to run.
    expect write_bytes("arm", "see part arm 5 {at(0)}\n".repeat(3000), 0s).bytes() == ""
    flood(11)

    reply = say("camera", "see part arm 5 {at(0)}")
    text = send_last("arm", "")
    expect text.lines().last() == "bye too_slow"
    expect 0 < text.count("ok") < 3000 and reply == "ok {text.count("ok") + 11_001}\n"
    expect say("camera", "see part arm 5 {at(0)}") == "ok {text.count("ok") + 11_002}\n"
  })
}

test "when two arms ask as the belt reports and the part is replaced, each gets its one answer" {
  with_broker(() => {
    set_up_conveyor()
    ride_ahead_of_belt()
    subscribe("floor")
    lines = [
      ("gripper", "where bolt 300000"),
      ("floor", "where bolt 300000"),
      ("belt", "move belt floor 300000 {at(1.5)}"),
      ("cell", "ride bolt gripper gripper 300000 {at(0)}"),
    ]
    replies = simulate(only: [], () => tasks.map(lines, ((name, line)) => say(name, line)))
    for i, (frame, on_belt, in_gripper) in [("gripper", -1.0, 0.0), ("floor", 1.5, 2.5)] {
      // Any answer that was still held would come before the goodbye.
      heard = replies[i] + say(frame, "wave")
      [reply, answer, goodbye] =
        heard.lines().filter(line => not line.starts_with("seen")) else panic("{heard}")
      expect reply == "ok 1" and goodbye == "bye bad_command"
      expect answer == "found 1 bolt belt 300000 {at(on_belt)}"
        or answer == "found 1 bolt gripper 300000 {at(in_gripper)}"
    }
  })
}

test "an unplaced ride names what it lacked when its hold ended" {
  with_broker(hold: "10s", () => {
    set_up_conveyor()
    ride_ahead_of_belt()
    expect say("cell", "unlink cam") == "ok\n"
    wait(10s)
    expect say("cell", "fix cam floor 0 {at(1)}") == "ok\n"
    expect say("gripper", "where bolt 300000")
      == "ok 1\nlost 1 bolt belt 300000 unplaced unlinked cam floor\n"
  })
}

// A belt and an arm that each have a sample at 0. The floor has a subscriber.
fn set_up_belt_and_arm() {
  subscribe("floor")
  tell("cell", ["move belt floor 0 {at(0)}", "move arm floor 0 {at(0)}"])
}

test "a slow belt has a longer gap of its own, and the arm keeps --max-gap" {
  with_broker(() => {
    set_up_belt_and_arm()
    expect say("cell", "maxgap belt 200000") == "ok\n"
    tell("cell", ["move belt floor 200000 {at(1)}", "move arm floor 200000 {at(1)}"])
    tell("cell", ["see a belt 50000 {at(0)}"])
    expect receive("floor") == "seen 1 a belt 50000 {at(0.25)}\n"
    tell("cell", ["see b arm 50000 {at(0)}"])
    expect receive("floor") == "missing 2 b arm 50000 gap arm floor\n"
    tell("cell", ["move belt floor 400001 {at(2)}"])
    tell("cell", ["see c belt 300000 {at(0)}"])
    expect receive("floor") == "missing 3 c belt 300000 gap belt floor\n"
  })
}

test "a fast arm has a shorter gap of its own" {
  with_broker(() => {
    set_up_belt_and_arm()
    expect say("cell", "maxgap arm 10000") == "ok\n"
    tell("cell", ["move arm floor 10000 {at(1)}", "move arm floor 20001 {at(2)}"])
    tell("cell", ["see a arm 5000 {at(0)}"])
    expect receive("floor") == "seen 1 a arm 5000 {at(0.5)}\n"
    tell("cell", ["see b arm 15000 {at(0)}"])
    expect receive("floor") == "missing 2 b arm 15000 gap arm floor\n"
    tell("cell", ["see c arm 20001 {at(0)}"])
    expect receive("floor") == "seen 3 c arm 20001 {at(2)}\n"
  })
}

test "a link's own longest gap serves rides and questions" {
  with_broker(() => {
    set_up_belt_and_arm()
    tell("cell", [
      "maxgap belt 200000",
      "move belt floor 200000 {at(1)}",
      "move belt floor 500000 {at(2)}",
      "ride bolt belt floor 50000 {at(1)}",
    ])
    expect receive("floor") == "seen 1 bolt floor 50000 {at(1)}\n"
    expect say("floor", "where bolt 150000") == "ok 1\nfound 1 bolt belt 150000 {at(1.5)}\n"
    expect say("floor", "where bolt 300000") == "ok 2\nlost 2 bolt belt 300000 gap belt floor\n"
  })
}

test "a link's longest gap may be zero, or as large as a time" {
  with_broker(() => {
    set_up_belt_and_arm()
    tell("cell", ["maxgap arm 0", "move arm floor 2 {at(1)}"])
    tell("cell", ["see a arm 1 {at(0)}"])
    expect receive("floor") == "missing 1 a arm 1 gap arm floor\n"
    tell("cell", ["maxgap belt 9223372036854775807", "move belt floor 9223372036854775807 {at(1)}"])
    tell("cell", ["see b belt 4611686018427387904 {at(0)}"])
    expect receive("floor") == "seen 2 b belt 4611686018427387904 {at(0.5)}\n"
  })
}

test "a link's latest maxgap outlasts its connection, but not an unlink" {
  with_broker(() => {
    set_up_belt_and_arm()
    tell("cell", ["maxgap belt 5", "maxgap belt 200000"])
    close("cell")
    wait(1s)
    tell("cell", ["move belt floor 200000 {at(1)}"])
    tell("cell", ["see a belt 100000 {at(0)}"])
    expect receive("floor") == "seen 1 a belt 100000 {at(0.5)}\n"
    tell("cell", ["unlink belt", "move belt floor 0 {at(0)}", "move belt floor 200000 {at(1)}"])
    tell("cell", ["see a belt 100000 {at(0)}"])
    expect receive("floor") == "missing 2 a belt 100000 gap belt floor\n"
  })
}

test "a maxgap needs a moving link and a span, and one that's refused isn't kept for later" {
  with_broker(() => {
    set_up_belt_and_arm()
    for child in ["floor", "table"] {
      expect say("cell", "maxgap {child} 200000") == "error no_link\n"
    }

    tell("cell", ["move table floor 0 {at(0)}", "move table floor 200000 {at(1)}"])
    tell("cell", ["see a table 100000 {at(0)}"])
    expect receive("floor") == "missing 1 a table 100000 gap table floor\n"
    tell("cell", ["fix cam floor 0 {at(1)}"])
    expect say("cell", "maxgap cam 200000") == "error is_fixed\n"
    expect send_last("a", "maxgap belt 200ms\n") == "bye bad_time\n"
    expect send_last("b", "maxgap belt -1\n") == "bye bad_time\n"
    expect send_last("c", "maxgap belt\n") == "bye bad_command\n"
  })
}

test "a shorter maxgap ends the waits that it leaves in a gap, and no others" {
  with_broker(() => {
    set_up_belt_and_arm()
    subscribe("arm")
    tell("cell", [
      "move arm floor 20000 {at(1)}",
      "ride bolt belt arm 10000 {at(0)}",
      "ride cup belt floor 0 {at(0)}",
      "see a belt 10000 {at(0)}",
      "see b belt 20000 {at(0)}",
    ])
    expect (receive("floor") + receive("arm")).count("seen") == 4
    expect send("arm", "where cup 10000\nwhere bolt 20000\n") == "ok 1\nok 2\n"

    expect say("cell", "maxgap arm 20000") + receive("arm") == "ok\n"
    expect say("cell", "maxgap arm 19999") == "ok\n"
    expect receive("arm").lines() == [
      "missing 3 a belt 10000 gap arm floor",
      "lost 1 cup belt 10000 gap arm floor",
      "lost 2 bolt belt 20000 unplaced gap arm floor",
    ]
    expect receive("floor") == ""

    tell("cell", ["move belt floor 20000 {at(2)}"])
    expect receive("arm") == "seen 4 b belt 20000 {at(1)}\n"
    expect receive("floor") == "seen 3 a belt 10000 {at(1)}\nseen 4 b belt 20000 {at(2)}\n"
  })
}

test "a maxgap applies to earlier samples, but not to a ride that's placed or unplaced" {
  with_broker(() => {
    set_up_belt_and_arm()
    tell("cell", ["move belt floor 200000 {at(1)}", "ride nut belt floor 100000 {at(1)}"])
    tell("cell", ["maxgap belt 200000", "ride bolt belt floor 100000 {at(1)}"])
    _ = receive("floor")
    tell("cell", ["see a belt 100000 {at(0)}"])
    expect receive("floor") == "seen 3 a belt 100000 {at(0.5)}\n"
    expect say("floor", "where nut 200000")
      == "ok 1\nlost 1 nut belt 200000 unplaced gap belt floor\n"

    tell("cell", ["maxgap belt 199999"])
    tell("cell", ["see a belt 100000 {at(0)}"])
    expect receive("floor") == "missing 4 a belt 100000 gap belt floor\n"
    expect say("floor", "where bolt 200000") == "ok 2\nfound 2 bolt belt 200000 {at(1.5)}\n"
  })
}

test "a sample ends a hold for another link just if it leaves a gap by its own link's span" {
  (span, time, answer) =
    each((10000, 10001, "missing 1 part belt 5000 gap arm floor\n"), (200000, 200000, ""))
  with_broker(() => {
    set_up_belt_and_arm()
    subscribe("arm")
    tell("cell", ["maxgap arm {span}", "see part belt 5000 {at(0)}"])
    tell("cell", ["move arm floor {time} {at(0)}"])
    expect receive("arm") == answer
  })
}

const far_future = 9_000_000_000_000_000_000

test "after a far-future fix, sightings get the old calibration until the link is unlinked" {
  with_broker(() => {
    set_up_belt_and_arm()
    tell("cell", ["fix cam floor 0 {at(0)}", "fix cam floor {far_future} {at(1)}"])
    real_fix = "fix cam floor 10000 {at(1)}"
    expect say("cell", real_fix) == "error out_of_order\n"
    tell("cell", ["see a cam 20000 {at(0)}"])
    expect receive("floor") == "seen 1 a cam 20000 {at(0)}\n"
    tell("cell", ["unlink cam", real_fix])
    tell("cell", ["see a cam 20000 {at(0)}"])
    expect receive("floor") == "seen 2 a cam 20000 {at(1)}\n"
  })
}

test "after a far-future move within its maxgap, a belt stands still until it's unlinked" {
  with_broker(() => {
    set_up_belt_and_arm()
    tell("cell", ["maxgap belt {far_future}", "move belt floor {far_future} {at(1)}"])
    real_move = "move belt floor 20000 {at(1)}"
    expect say("cell", real_move) == "error out_of_order\n"
    tell("cell", ["see a belt 20000 {at(0)}"])
    expect receive("floor") == "seen 1 a belt 20000 {at(0)}\n"
    tell("cell", ["unlink belt", real_move])
    tell("cell", ["see a belt 20000 {at(0)}"])
    expect receive("floor") == "seen 2 a belt 20000 {at(1)}\n"
  })
}

test "after a far-future first sample, sightings are too old until the link is unlinked" {
  command = each("move", "fix")
  with_broker(() => {
    set_up_belt_and_arm()
    tell("cell", ["{command} cam floor {far_future} {at(0)}"])
    real_sample = "{command} cam floor 20000 {at(1)}"
    expect say("cell", real_sample) == "error out_of_order\n"
    tell("cell", ["see a cam 20000 {at(0)}"])
    expect receive("floor") == "missing 1 a cam 20000 too_old cam floor\n"
    tell("cell", ["unlink cam", real_sample])
    tell("cell", ["see a cam 20000 {at(0)}"])
    expect receive("floor") == "seen 2 a cam 20000 {at(1)}\n"
  })
}

test "a far-future ride blocks its label until that's forgotten" {
  with_broker(() => {
    set_up_belt_and_arm()
    tell("cell", ["ride bolt belt floor {far_future} {at(0)}"])
    _ = receive("floor")
    real_ride = "ride bolt belt floor 0 {at(1)}"
    expect say("cell", real_ride) == "error out_of_order\n"
    expect say("floor", "where bolt 0") == "error too_early\n"
    tell("cell", ["forget bolt", real_ride])
    expect receive("floor") == "seen 2 bolt floor 0 {at(1)}\n"
    expect say("floor", "where bolt 0") == "ok 1\nfound 1 bolt belt 0 {at(1)}\n"
  })
}

test "after its carrier's zero changes, a part is found in the wrong place until its next ride" {
  with_broker(() => {
    subscribe("floor")
    tell("cell", [
      "move belt floor 0 {at(100)}",
      "ride bolt belt floor 0 {at(1)}",
      "unlink belt",
      "move belt floor 1000 {at(0)}",
    ])
    _ = receive("floor")
    expect say("floor", "where bolt 1000") == "ok 1\nfound 1 bolt belt 1000 {at(-99)}\n"
    tell("cell", ["ride bolt belt floor 1000 {at(1)}"])
    _ = receive("floor")
    expect say("floor", "where bolt 1000") == "ok 2\nfound 2 bolt belt 1000 {at(1)}\n"
  })
}

test "when a maxgap, a sample and two sightings come at once, each sighting gets one notice" {
  with_broker(() => {
    set_up_belt_and_arm()
    subscribe("arm")
    lines = [
      ("setup", "maxgap arm 10000"),
      ("robot", "move arm floor 20000 {at(1)}"),
      ("left", "see part belt 5000 {at(0)}"),
      ("right", "see part belt 5000 {at(0)}"),
    ]
    replies = simulate(only: [], () => tasks.map(lines, ((name, line)) => say(name, line)))
    expect replies.sorted() == ["ok\n", "ok\n", "ok 1\n", "ok 2\n"]
    expect receive("arm").lines().sorted()
      == ["missing 1 part belt 5000 gap arm floor", "missing 2 part belt 5000 gap arm floor"]

    // Any that was still held would come first.
    expect say("arm", "wave") == "bye bad_command\n"
  })
}

test "while a chain reports from its tip down, notices name the same link at the same moment" {
  (name, line, answer) = each(
    ("f0", "wave", "missing 1 p f3 5000 late f2 f1\nbye bad_command\n"),
    ("cell", "move f1 f0 200000 {at(1)}", "ok\nmissing 1 p f3 5000 gap f1 f0\n"),
  )
  with_broker(() => {
    subscribe("f0")
    tell("cell", List.filled_by(3, i => "move f{i + 1} f{i} 0 {at(1)}"))
    tell("cell", ["see p f3 5000 {at(0)}", "move f3 f2 10000 {at(1)}"])
    expect receive("f0") == ""
    expect say(name, line) + receive("f0") == answer
  })
}
