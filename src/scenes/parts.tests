// How a ride gives a part its place, and how long the part is kept.
import server/scenarios { close, wait }
import ../main {
  at, bolt_ride, receive, ride_ahead_of_belt, say, send, set_up_conveyor, subscribe, tell,
  with_broker,
}

with scenarios

test "a ride is published as a sighting is, unless it's earlier than its part's last" {
  with_broker(() => {
    set_up_conveyor()
    expect say("cell", "see bolt cam 200000 {at(5)}") + say("cell", bolt_ride(50000))
      == "ok 1\nok 2\n"
    expect say("cell", bolt_ride(49999)) == "error out_of_order\n"
    expect say("cell", bolt_ride(50000)) == "ok 3\n"
    expect say("cell", "forget bolt") + say("cell", "forget bolt") == "ok\nerror no_part\n"
    expect say("cell", bolt_ride(0)) == "ok 4\n"
    expect receive("gripper").lines() == [
      "seen 1 bolt cam 200000 {at(3.5)}",
      "seen 2 bolt cam 50000 {at(-1.75)}",
      "seen 3 bolt cam 50000 {at(-1.75)}",
      "seen 4 bolt cam 0 {at(-1.75)}",
    ]
  })
}

test "a part turns with a turntable" {
  with_broker(() => {
    set_up_conveyor()
    quarter_turn = "0 0 0.707106781 0.707106781"
    tell("cell", ["move table floor 0 {at(0)}", "move table floor 100000 0 0 0 {quarter_turn}"])
    expect say("cell", "ride cup table cam 0 {at(0)}") == "ok 1\n"
    _ = receive("gripper")
    expect say("gripper", "where cup 100000")
      == "ok 1\nfound 1 cup table 100000 -3 1 0 {quarter_turn}\n"
  })
}

test "a part moves into the gripper, and an earlier ride can't put it back" {
  with_broker(() => {
    set_up_conveyor()
    expect say("cell", bolt_ride(50000)) + say("cell", "ride bolt gripper gripper 200000 {at(0.1)}")
      == "ok 1\nok 2\n"
    _ = receive("gripper")
    expect say("cell", bolt_ride(150000)) + receive("gripper") == "error out_of_order\n"
    expect say("gripper", "where bolt 199999") == "error too_early\n"
    expect say("gripper", "where bolt 900000") == "ok 1\nfound 1 bolt gripper 900000 {at(0.1)}\n"

    expect say("cell", "ride bolt gripper gripper 200000 {at(0.2)}") == "ok 3\n"
    _ = receive("gripper")
    expect say("gripper", "where bolt 200000") == "ok 2\nfound 2 bolt gripper 200000 {at(0.2)}\n"
  })
}

test "a place outlasts the links and samples that it came from" {
  with_broker(() => {
    set_up_conveyor()
    expect say("cell", bolt_ride(50000)) + say("cell", "unlink cam") == "ok 1\nok\n"
    samples = List.filled_by(4096, i => "move belt floor {200001 + i} {at(1)}\n")
    expect send("cell", samples.join("")) == "ok\n".repeat(4096)
    expect say("cell", "move gripper floor 300000 {at(2.5)}") == "ok\n"
    _ = receive("gripper")
    expect say("gripper", "where bolt 204096") == "ok 1\nfound 1 bolt belt 204096 {at(-0.5)}\n"
    expect say("gripper", "where bolt 150000")
      == "ok 2\nlost 2 bolt belt 150000 too_old belt floor\n"
  })
}

test "the 4,097th part drops the one whose last ride came longest ago" {
  set_time_limit(120s)
  with_broker(() => {
    set_up_conveyor()
    numbers = List.filled_by(4096, i => i + 1) + [1, 4097]
    rides = numbers.map(number => "ride p{number} belt belt 0 {at(0)}\n")
    expect send("cell", rides.join("")).count("ok") == 4098
    expect receive("gripper").count("seen") == 4098
    expect say("gripper", "where p2 0") == "error no_part\n"
    for i, label in ["p1", "p3", "p4097"] {
      expect say("gripper", "where {label} 0")
        == "ok {i + 1}\nfound {i + 1} {label} belt 0 {at(-3)}\n"
    }
  })
}

test "a ride waits for just the hold with no subscribers, and outlasts its connection" {
  (pause, answer) = each(
    (9s, "found 1 bolt belt 10 {at(5)}"),
    (11s, "lost 1 bolt belt 10 unplaced unlinked floor belt"),
  )
  with_broker(hold: "10s", () => {
    expect say("cell", "ride bolt belt floor 10 {at(5)}") == "ok 1\n"
    close("cell")
    wait(pause)
    tell("belt", ["move belt floor 10 {at(2)}"])
    subscribe("floor")
    expect say("floor", "where bolt 10") == "ok 1\n{answer}\n"
  })
}

test "a ride that falls in a gap is unplaced, and the one before it isn't used" {
  with_broker(() => {
    set_up_conveyor()
    ride_ahead_of_belt()
    expect say("gripper", "where bolt 300000") == "ok 1\n"
    expect say("cell", "move belt floor 400000 {at(2)}") == "ok\n"
    expect receive("gripper") == "lost 1 bolt belt 300000 unplaced gap belt floor\n"
  })
}

test "an unplaced ride still refuses an earlier one" {
  with_broker(() => {
    subscribe("floor")
    tell("cell", ["move belt floor 100 {at(0)}", "ride bolt belt floor 50 {at(1)}"])
    expect receive("floor") == "seen 1 bolt floor 50 {at(1)}\n"
    expect say("floor", "where bolt 100")
      == "ok 1\nlost 1 bolt belt 100 unplaced too_old belt floor\n"

    expect say("cell", "ride bolt belt floor 49 {at(1)}") == "error out_of_order\n"
    expect say("cell", "ride bolt belt floor 100 {at(1)}") == "ok 2\n"
    expect receive("floor") == "seen 2 bolt floor 100 {at(1)}\n"
    expect say("floor", "where bolt 100") == "ok 2\nfound 2 bolt belt 100 {at(1)}\n"
  })
}

test "an unplaced ride names what it lacked when its hold ended" {
  with_broker(hold: "10s", () => {
    set_up_conveyor()
    ride_ahead_of_belt()
    expect say("cell", "unlink cam") == "ok\n"
    wait(10s)
    expect say("cell", "fix cam floor 0 {at(1)}") == "ok\n"
    expect say("gripper", "where bolt 300000")
      == "ok 1\nlost 1 bolt belt 300000 unplaced unlinked cam floor\n"
  })
}

test "with no hold, a ride whose link is late is unplaced at once, and for good" {
  with_broker(hold: "0s", () => {
    set_up_conveyor()
    ride_ahead_of_belt()
    expect say("gripper", "where bolt 300000")
      == "ok 1\nlost 1 bolt belt 300000 unplaced late belt floor\n"
    expect say("cell", "move belt floor 300000 {at(1.5)}") == "ok\n"
    expect say("gripper", "where bolt 300000")
      == "ok 2\nlost 2 bolt belt 300000 unplaced late belt floor\n"
  })
}
