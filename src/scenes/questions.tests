// How a `where` is refused, held and answered.
import tasks
import server/scenarios { close, send_sigterm, wait }
import ../main {
  at, bolt_ride, receive, ride_ahead_of_belt, say, send, set_up_conveyor, subscribe, tell,
  with_broker,
}

with scenarios

test "an arm finds a part where the belt has taken it, and nobody else is told" {
  with_broker(() => {
    set_up_conveyor()
    subscribe("floor")
    expect say("cell", bolt_ride(50000)) == "ok 1\n"
    expect receive("gripper") == "seen 1 bolt cam 50000 {at(-1.75)}\n"
    expect receive("floor") == "seen 1 bolt cam 50000 {at(1.25)}\n"
    expect say("gripper", "where bolt 150000") == "ok 1\nfound 1 bolt belt 150000 {at(-1)}\n"
    expect receive("floor") == ""
    expect say("floor", "where bolt 200000") == "ok 1\nfound 1 bolt belt 200000 {at(2)}\n"

    expect say("cell", "see bolt cam 200000 {at(5)}") == "ok 2\n"
    expect receive("gripper") == "seen 2 bolt cam 200000 {at(3.5)}\n"
    expect say("gripper", "where bolt 150000") == "ok 2\nfound 2 bolt belt 150000 {at(-1)}\n"
  })
}

test "a question needs a subscription and a part, and nothing is predicted for it" {
  with_broker(() => {
    set_up_conveyor()
    expect say("cell", "where bolt 0") == "error not_subscribed\n"
    expect say("gripper", "where bolt 0") + say("cell", "forget bolt")
      == "error no_part\nerror no_part\n"
    expect say("cell", bolt_ride(50000)) == "ok 1\n"
    _ = receive("gripper")
    expect say("gripper", "where bolt 200001") == "ok 1\n"
    expect say("gripper", "where bolt soon")
      == "lost 1 bolt belt 200001 late belt floor\nbye bad_time\n"
  })
}

test "a question waits for its ride, even if the part is forgotten" {
  with_broker(() => {
    set_up_conveyor()
    expect say("cell", bolt_ride(250000)) + say("gripper", "where bolt 300000") == "ok 1\nok 1\n"
    expect say("cell", "forget bolt") + say("cell", "move gripper floor 300000 {at(2.5)}")
      == "ok\nok\n"
    expect receive("gripper") == "seen 1 bolt cam 250000 {at(-1.25)}\n"
    expect say("cell", "move belt floor 300000 {at(1.5)}") == "ok\n"
    expect receive("gripper") == "found 1 bolt belt 300000 {at(-1)}\n"
    expect say("gripper", "where bolt 300000") == "error no_part\n"
  })
}

test "a question waits for its ride, though its own path has a gap" {
  with_broker(() => {
    subscribe("arm")
    tell("cell", ["move arm floor 0 {at(0)}", "move arm floor 200000 {at(0)}"])
    tell("cell", ["move belt floor 0 {at(0)}", "ride bolt belt floor 5000 {at(1)}"])
    expect receive("arm") == "missing 1 bolt floor 5000 gap arm floor\n"
    expect say("arm", "where bolt 5000") + receive("arm") == "ok 1\n"
    tell("cell", ["move belt floor 10000 {at(1)}"])
    expect receive("arm") == "lost 1 bolt belt 5000 gap arm floor\n"
  })
}

test "a question stops waiting when its ride does" {
  with_broker(hold: "10s", () => {
    set_up_conveyor()
    ride_ahead_of_belt()
    wait(5s)
    expect say("gripper", "where bolt 300000") + say("cell", "forget bolt") == "ok 1\nok\n"
    wait(5s)
    expect receive("gripper") == "lost 1 bolt belt 300000 unplaced late belt floor\n"
  })
}

test "a question has one hold in all, for its ride and then for its own links" {
  with_broker(hold: "10s", () => {
    set_up_conveyor()
    ride_ahead_of_belt()
    wait(4s)
    expect say("gripper", "where bolt 900000") == "ok 1\n"
    wait(4s)
    expect say("cell", "move belt floor 300000 {at(1.5)}") == "ok\n"
    wait(4s)
    expect receive("gripper") == ""  // This takes a second.
    wait(1s)
    expect receive("gripper") == "lost 1 bolt belt 900000 late belt floor\n"
  })
}

test "a question's hold ends when nothing else is waiting" {
  with_broker(hold: "10s", () => {
    set_up_conveyor()
    tell("cell", [bolt_ride(50000)])
    _ = receive("gripper")
    expect say("gripper", "where bolt 200001") == "ok 1\n"
    wait(10s)
    expect receive("gripper") == "lost 1 bolt belt 200001 late belt floor\n"
  })
}

test "with no hold, neither a ride nor a question waits for a sample that's right behind it" {
  with_broker(hold: "0s", () => {
    set_up_conveyor()
    tell("cell", ["move gripper floor 300000 {at(2.5)}", bolt_ride(50000)])
    _ = send("cell", "ride nut belt cam 210000 {at(0.25)}\nmove belt floor 210000 {at(1)}\n")
    _ = receive("gripper")
    expect say("gripper", "where nut 210000")
      == "ok 1\nlost 1 nut belt 210000 unplaced late belt floor\n"
    expect send("gripper", "where bolt 220000\nmove belt floor 220000 {at(1)}\n")
      == "ok 2\nlost 2 bolt belt 220000 late belt floor\nok\n"
  })
}

test "questions share a subscriber's holds with sightings, and rides use none" {
  with_broker(() => {
    set_up_conveyor()
    ride_ahead_of_belt()
    _ = send("cell", "see nut belt 300000 {at(0)}\n".repeat(510))
    expect say("gripper", "where bolt 300000") + say("gripper", "where bolt 300000")
      == "ok 1\nok 2\n"
    expect say("gripper", "where bolt 300000")
      == "ok 3\nlost 3 bolt belt 300000 unplaced late belt floor\n"
    expect say("cell", "see nut belt 300000 {at(0)}") == "ok 513\n"
    expect receive("gripper") == "missing 513 nut belt 300000 late belt floor\n"

    // The ride itself went on waiting.
    tell("cell", ["move belt floor 300000 {at(1.5)}"])
    expect receive("gripper").lines().filter(line => not line.starts_with("seen"))
      == ["found 1 bolt belt 300000 {at(-1)}", "found 2 bolt belt 300000 {at(-1)}"]
    expect say("gripper", "where bolt 300000") == "ok 4\nfound 4 bolt belt 300000 {at(-1)}\n"
  })
}

test "a shutdown answers a question with what its ride lacks by then" {
  with_broker(() => {
    set_up_conveyor()
    ride_ahead_of_belt()
    expect say("gripper", "where bolt 300000") + say("cell", "unlink cam") == "ok 1\nok\n"
    send_sigterm()
    expect receive("gripper")
      == "lost 1 bolt belt 300000 unplaced unlinked cam floor\nbye shutting_down\n"
  })
}

test "a subscriber gets none of the questions of the one whose place it took" {
  with_broker(() => {
    set_up_conveyor()
    ride_ahead_of_belt()
    expect say("gripper", "where bolt 300000") == "ok 1\n"
    close("gripper")
    wait(1s)
    subscribe("floor")
    tell("cell", ["move belt floor 300000 {at(1.5)}"])
    expect say("floor", "where bolt 300000") == "ok 1\nfound 1 bolt belt 300000 {at(1.5)}\n"
  })
}

test "when two arms ask as the belt reports and the part is replaced, each gets its one answer" {
  with_broker(() => {
    set_up_conveyor()
    ride_ahead_of_belt()
    subscribe("floor")
    lines = [
      ("gripper", "where bolt 300000"),
      ("floor", "where bolt 300000"),
      ("belt", "move belt floor 300000 {at(1.5)}"),
      ("cell", "ride bolt gripper gripper 300000 {at(0)}"),
    ]
    replies = simulate(only: [], () => tasks.map(lines, ((name, line)) => say(name, line)))
    for i, (frame, on_belt, in_gripper) in [("gripper", -1.0, 0.0), ("floor", 1.5, 2.5)] {
      // Any answer that was still held would come before the goodbye.
      heard = replies[i] + say(frame, "wave")
      [reply, answer, goodbye] =
        heard.lines().filter(line => not line.starts_with("seen")) else panic("{heard}")
      expect reply == "ok 1" and goodbye == "bye bad_command"
      expect answer == "found 1 bolt belt 300000 {at(on_belt)}"
        or answer == "found 1 bolt gripper 300000 {at(in_gripper)}"
    }
  })
}
