// The symptoms of a wrong time or a changed zero, and their cures, as README.md gives them.
import server/scenarios
import ../main { at, receive, say, send, set_up_belt_and_arm, subscribe, tell, with_broker }

with scenarios

const far_future = 9_000_000_000_000_000_000

test "after a far-future first sample, sightings are too old until the link is unlinked" {
  command = each("move", "fix")
  with_broker(() => {
    set_up_belt_and_arm()
    tell("cell", ["{command} cam floor {far_future} {at(0)}"])
    real_sample = "{command} cam floor 20000 {at(1)}"
    expect say("cell", real_sample) == "error out_of_order\n"
    tell("cell", ["see a cam 20000 {at(0)}"])
    expect receive("floor") == "missing 1 a cam 20000 too_old cam floor\n"
    tell("cell", ["unlink cam", real_sample])
    tell("cell", ["see a cam 20000 {at(0)}"])
    expect receive("floor") == "seen 2 a cam 20000 {at(1)}\n"
  })
}

test "after a far-future sample, sightings get a notice until the link is unlinked" {
  with_broker(() => {
    subscribe("floor")
    expect say("belt", "move belt floor 1000000 {at(0)}") == "ok\n"
    expect say("belt", "move belt floor 9000000000000000 {at(0.01)}") == "ok\n"
    real_sample = "move belt floor 2000000 {at(0.5)}"
    expect say("belt", real_sample) == "error out_of_order\n"
    expect say("belt", "see part belt 2000000 {at(0)}") == "ok 1\n"
    expect receive("floor") == "missing 1 part belt 2000000 gap belt floor\n"

    expect send("belt", "unlink belt\n{real_sample}\n") == "ok\nok\n"
    expect say("belt", "see part belt 2000000 {at(0)}") == "ok 2\n"
    expect receive("floor") == "seen 2 part belt 2000000 {at(0.5)}\n"
  })
}

test "after a far-future move within its maxgap, a belt stands still until it's unlinked" {
  with_broker(() => {
    set_up_belt_and_arm()
    tell("cell", ["maxgap belt {far_future}", "move belt floor {far_future} {at(1)}"])
    real_move = "move belt floor 20000 {at(1)}"
    expect say("cell", real_move) == "error out_of_order\n"
    tell("cell", ["see a belt 20000 {at(0)}"])
    expect receive("floor") == "seen 1 a belt 20000 {at(0)}\n"
    tell("cell", ["unlink belt", real_move])
    tell("cell", ["see a belt 20000 {at(0)}"])
    expect receive("floor") == "seen 2 a belt 20000 {at(1)}\n"
  })
}

test "after a far-future fix, sightings get the old calibration until the link is unlinked" {
  with_broker(() => {
    set_up_belt_and_arm()
    tell("cell", ["fix cam floor 0 {at(0)}", "fix cam floor {far_future} {at(1)}"])
    real_fix = "fix cam floor 10000 {at(1)}"
    expect say("cell", real_fix) == "error out_of_order\n"
    tell("cell", ["see a cam 20000 {at(0)}"])
    expect receive("floor") == "seen 1 a cam 20000 {at(0)}\n"
    tell("cell", ["unlink cam", real_fix])
    tell("cell", ["see a cam 20000 {at(0)}"])
    expect receive("floor") == "seen 2 a cam 20000 {at(1)}\n"
  })
}

test "a far-future ride blocks its label until that's forgotten" {
  with_broker(() => {
    set_up_belt_and_arm()
    tell("cell", ["ride bolt belt floor {far_future} {at(0)}"])
    _ = receive("floor")
    real_ride = "ride bolt belt floor 0 {at(1)}"
    expect say("cell", real_ride) == "error out_of_order\n"
    expect say("floor", "where bolt 0") == "error too_early\n"
    tell("cell", ["forget bolt", real_ride])
    expect receive("floor") == "seen 2 bolt floor 0 {at(1)}\n"
    expect say("floor", "where bolt 0") == "ok 1\nfound 1 bolt belt 0 {at(1)}\n"
  })
}

test "after its carrier's zero changes, a part is found in the wrong place until its next ride" {
  with_broker(() => {
    subscribe("floor")
    tell("cell", [
      "move belt floor 0 {at(100)}",
      "ride bolt belt floor 0 {at(1)}",
      "unlink belt",
      "move belt floor 1000 {at(0)}",
    ])
    _ = receive("floor")
    expect say("floor", "where bolt 1000") == "ok 1\nfound 1 bolt belt 1000 {at(-99)}\n"
    tell("cell", ["ride bolt belt floor 1000 {at(1)}"])
    _ = receive("floor")
    expect say("floor", "where bolt 1000") == "ok 2\nfound 2 bolt belt 1000 {at(1)}\n"
  })
}
