// A link's own longest gap, which `maxgap` sets.
import tasks
import server/scenarios { close, wait }
import ../main {
  at, receive, say, send, send_last, set_up_belt_and_arm, subscribe, tell, with_broker,
}

with scenarios

test "a slow belt has a longer gap of its own, and the arm keeps --max-gap" {
  with_broker(() => {
    set_up_belt_and_arm()
    expect say("cell", "maxgap belt 200000") == "ok\n"
    tell("cell", ["move belt floor 200000 {at(1)}", "move arm floor 200000 {at(1)}"])
    tell("cell", ["see a belt 50000 {at(0)}"])
    expect receive("floor") == "seen 1 a belt 50000 {at(0.25)}\n"
    tell("cell", ["see b arm 50000 {at(0)}"])
    expect receive("floor") == "missing 2 b arm 50000 gap arm floor\n"
    tell("cell", ["move belt floor 400001 {at(2)}"])
    tell("cell", ["see c belt 300000 {at(0)}"])
    expect receive("floor") == "missing 3 c belt 300000 gap belt floor\n"
  })
}

test "a fast arm has a shorter gap of its own" {
  with_broker(() => {
    set_up_belt_and_arm()
    expect say("cell", "maxgap arm 10000") == "ok\n"
    tell("cell", ["move arm floor 10000 {at(1)}", "move arm floor 20001 {at(2)}"])
    tell("cell", ["see a arm 5000 {at(0)}"])
    expect receive("floor") == "seen 1 a arm 5000 {at(0.5)}\n"
    tell("cell", ["see b arm 15000 {at(0)}"])
    expect receive("floor") == "missing 2 b arm 15000 gap arm floor\n"
    tell("cell", ["see c arm 20001 {at(0)}"])
    expect receive("floor") == "seen 3 c arm 20001 {at(2)}\n"
  })
}

test "a link's longest gap may be zero, or as large as a time" {
  with_broker(() => {
    set_up_belt_and_arm()
    tell("cell", ["maxgap arm 0", "move arm floor 2 {at(1)}"])
    tell("cell", ["see a arm 1 {at(0)}"])
    expect receive("floor") == "missing 1 a arm 1 gap arm floor\n"
    tell("cell", ["maxgap belt 9223372036854775807", "move belt floor 9223372036854775807 {at(1)}"])
    tell("cell", ["see b belt 4611686018427387904 {at(0)}"])
    expect receive("floor") == "seen 2 b belt 4611686018427387904 {at(0.5)}\n"
  })
}

test "a link's own longest gap serves rides and questions" {
  with_broker(() => {
    set_up_belt_and_arm()
    tell("cell", [
      "maxgap belt 200000",
      "move belt floor 200000 {at(1)}",
      "move belt floor 500000 {at(2)}",
      "ride bolt belt floor 50000 {at(1)}",
    ])
    expect receive("floor") == "seen 1 bolt floor 50000 {at(1)}\n"
    expect say("floor", "where bolt 150000") == "ok 1\nfound 1 bolt belt 150000 {at(1.5)}\n"
    expect say("floor", "where bolt 300000") == "ok 2\nlost 2 bolt belt 300000 gap belt floor\n"
  })
}

test "a link's latest maxgap outlasts its connection, but not an unlink" {
  with_broker(() => {
    set_up_belt_and_arm()
    tell("cell", ["maxgap belt 5", "maxgap belt 200000"])
    close("cell")
    wait(1s)
    tell("cell", ["move belt floor 200000 {at(1)}"])
    tell("cell", ["see a belt 100000 {at(0)}"])
    expect receive("floor") == "seen 1 a belt 100000 {at(0.5)}\n"
    tell("cell", ["unlink belt", "move belt floor 0 {at(0)}", "move belt floor 200000 {at(1)}"])
    tell("cell", ["see a belt 100000 {at(0)}"])
    expect receive("floor") == "missing 2 a belt 100000 gap belt floor\n"
  })
}

test "a maxgap needs a moving link and a span, and one that's refused isn't kept for later" {
  with_broker(() => {
    set_up_belt_and_arm()
    for child in ["floor", "table"] {
      expect say("cell", "maxgap {child} 200000") == "error no_link\n"
    }

    tell("cell", ["move table floor 0 {at(0)}", "move table floor 200000 {at(1)}"])
    tell("cell", ["see a table 100000 {at(0)}"])
    expect receive("floor") == "missing 1 a table 100000 gap table floor\n"
    tell("cell", ["fix cam floor 0 {at(1)}"])
    expect say("cell", "maxgap cam 200000") == "error is_fixed\n"
    expect send_last("a", "maxgap belt 200ms\n") == "bye bad_time\n"
    expect send_last("b", "maxgap belt -1\n") == "bye bad_time\n"
    expect send_last("c", "maxgap belt\n") == "bye bad_command\n"
  })
}

test "a maxgap applies to earlier samples, but not to a ride that's placed or unplaced" {
  with_broker(() => {
    set_up_belt_and_arm()
    tell("cell", ["move belt floor 200000 {at(1)}", "ride nut belt floor 100000 {at(1)}"])
    tell("cell", ["maxgap belt 200000", "ride bolt belt floor 100000 {at(1)}"])
    _ = receive("floor")
    tell("cell", ["see a belt 100000 {at(0)}"])
    expect receive("floor") == "seen 3 a belt 100000 {at(0.5)}\n"
    expect say("floor", "where nut 200000")
      == "ok 1\nlost 1 nut belt 200000 unplaced gap belt floor\n"

    tell("cell", ["maxgap belt 199999"])
    tell("cell", ["see a belt 100000 {at(0)}"])
    expect receive("floor") == "missing 4 a belt 100000 gap belt floor\n"
    expect say("floor", "where bolt 200000") == "ok 2\nfound 2 bolt belt 200000 {at(1.5)}\n"
  })
}

test "a shorter maxgap ends the waits that it leaves in a gap, and no others" {
  with_broker(() => {
    set_up_belt_and_arm()
    subscribe("arm")
    tell("cell", [
      "move arm floor 20000 {at(1)}",
      "ride bolt belt arm 10000 {at(0)}",
      "ride cup belt floor 0 {at(0)}",
      "see a belt 10000 {at(0)}",
      "see b belt 20000 {at(0)}",
    ])
    expect (receive("floor") + receive("arm")).count("seen") == 4
    expect send("arm", "where cup 10000\nwhere bolt 20000\n") == "ok 1\nok 2\n"

    expect say("cell", "maxgap arm 20000") + receive("arm") == "ok\n"
    expect say("cell", "maxgap arm 19999") == "ok\n"
    expect receive("arm").lines() == [
      "missing 3 a belt 10000 gap arm floor",
      "lost 1 cup belt 10000 gap arm floor",
      "lost 2 bolt belt 20000 unplaced gap arm floor",
    ]
    expect receive("floor") == ""

    tell("cell", ["move belt floor 20000 {at(2)}"])
    expect receive("arm") == "seen 4 b belt 20000 {at(1)}\n"
    expect receive("floor") == "seen 3 a belt 10000 {at(1)}\nseen 4 b belt 20000 {at(2)}\n"
  })
}

test "a sample ends a hold for another link just if it leaves a gap by its own link's span" {
  (span, time, answer) =
    each((10000, 10001, "missing 1 part belt 5000 gap arm floor\n"), (200000, 200000, ""))
  with_broker(() => {
    set_up_belt_and_arm()
    subscribe("arm")
    tell("cell", ["maxgap arm {span}", "see part belt 5000 {at(0)}"])
    tell("cell", ["move arm floor {time} {at(0)}"])
    expect receive("arm") == answer
  })
}

test "when a maxgap, a sample and two sightings come at once, each sighting gets one notice" {
  with_broker(() => {
    set_up_belt_and_arm()
    subscribe("arm")
    lines = [
      ("setup", "maxgap arm 10000"),
      ("robot", "move arm floor 20000 {at(1)}"),
      ("left", "see part belt 5000 {at(0)}"),
      ("right", "see part belt 5000 {at(0)}"),
    ]
    replies = simulate(only: [], () => tasks.map(lines, ((name, line)) => say(name, line)))
    expect replies.sorted() == ["ok\n", "ok\n", "ok 1\n", "ok 2\n"]
    expect receive("arm").lines().sorted()
      == ["missing 1 part belt 5000 gap arm floor", "missing 2 part belt 5000 gap arm floor"]

    // Any that was still held would come first.
    expect say("arm", "wave") == "bye bad_command\n"
  })
}
