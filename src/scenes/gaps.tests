// What happens between samples that are too far apart, by --max-gap.
import tasks
import server/scenarios { wait }
import ../main { at, receive, say, subscribe, tell, with_broker }

with scenarios

test "a sighting from an arm's outage gets a notice, and the link works again afterward" {
  with_broker(() => {
    subscribe("gripper")
    expect say("robot", "move gripper floor 1000000 {at(0)}") == "ok\n"
    expect say("camera", "see part floor 1500000 {at(1)}") == "ok 1\n"
    expect receive("gripper") == ""

    expect say("robot", "move gripper floor 2000000 {at(0)}") == "ok\n"
    expect receive("gripper") == "missing 1 part floor 1500000 gap gripper floor\n"

    expect say("robot", "move gripper floor 2004000 {at(0.5)}") == "ok\n"
    expect say("camera", "see part floor 2002000 {at(1)}") == "ok 2\n"
    expect receive("gripper") == "seen 2 part floor 2002000 {at(0.75)}\n"
  })
}

// Sends samples 100 ms apart and then 1 µs more than that, and looks at and between them.
fn check_edges(halfway_answer: Str) {
  subscribe("floor")
  for x, time in [0, 100000, 200001] {
    expect say("belt", "move belt floor {time} {at(F64(x))}") == "ok\n"
  }

  for time in [50000, 100000, 200001, 100001, 200000] {
    tell("camera", ["see part belt {time} {at(0)}"])
  }

  expect receive("floor").lines() == [
    halfway_answer,
    "seen 2 part belt 100000 {at(1)}",
    "seen 3 part belt 200001 {at(2)}",
    "missing 4 part belt 100001 gap belt floor",
    "missing 5 part belt 200000 gap belt floor",
  ]
}

test "by default, samples may be just 100 ms apart, and a sample's own time is always covered" {
  with_broker(() => check_edges("seen 1 part belt 50000 {at(0.5)}"))
}

test "with a longest gap of zero, only a sample's own time is covered" {
  with_broker(max_gap: "0s", () => check_edges("missing 1 part belt 50000 gap belt floor"))
}

test "a longer --max-gap bridges an outage" {
  with_broker(max_gap: "1s", () => {
    subscribe("gripper")
    tell("robot", ["move gripper floor 1000000 {at(0)}"])
    tell("camera", ["see part floor 1500000 {at(1)}"])
    tell("robot", ["move gripper floor 2000000 {at(0)}"])
    expect receive("gripper") == "seen 1 part floor 1500000 {at(1)}\n"
  })
}

test "the largest times leave a gap, even if the longest gap is over a century" {
  with_broker(max_gap: "1000000h", () => {
    subscribe("floor")
    tell("belt", ["move belt floor 0 {at(0)}", "move belt floor 9223372036854775807 {at(1)}"])
    tell("camera", ["see part belt 1 {at(0)}", "see part belt 9223372036854775807 {at(0)}"])
    expect receive("floor").lines()
      == ["missing 1 part belt 1 gap belt floor", "seen 2 part belt 9223372036854775807 {at(1)}"]
  })
}

test "a fixed link has no gaps, and one off the path doesn't matter" {
  with_broker(() => {
    subscribe("cart")
    tell("cart", ["move cart floor 0 {at(0)}", "move cart floor 9000000 {at(5)}"])
    expect say("camera", "fix camera cart 0 {at(1)}") == "ok\n"
    expect say("camera", "fix camera cart 9000000 {at(2)}") == "ok\n"
    expect say("camera", "see part camera 4000000 {at(0.5)}") == "ok 1\n"
    expect receive("cart") == "seen 1 part camera 4000000 {at(1.5)}\n"
  })
}

test "a gap is named after a link that's too old, and ahead of one that's late" {
  with_broker(() => {
    subscribe("arm")
    tell("belt", ["move belt floor 0 {at(0)}", "move belt floor 900000 {at(0)}"])
    tell("robot", ["move arm floor 300000 {at(0)}", "move arm floor 600000 {at(0)}"])
    for time in [200000, 400000, 700000] { tell("camera", ["see part belt {time} {at(0)}"]) }

    expect receive("arm").lines() == [
      "missing 1 part belt 200000 too_old arm floor",
      "missing 2 part belt 400000 gap belt floor",
      "missing 3 part belt 700000 gap belt floor",
    ]
  })
}

test "a gap ends a hold that was for another link, with one notice" {
  with_broker(() => {
    subscribe("arm")
    tell("belt", ["move belt floor 0 {at(0)}"])
    tell("robot", ["move arm floor 0 {at(0)}"])
    tell("camera", ["see part belt 50000 {at(0)}"])
    expect receive("arm") == ""

    expect say("robot", "move arm floor 500000 {at(0)}") == "ok\n"
    expect receive("arm") == "missing 1 part belt 50000 gap arm floor\n"
    expect say("belt", "move belt floor 60000 {at(0)}") == "ok\n"
    wait(11m)
    expect receive("arm") == ""
  })
}

test "when an arm comes back as cameras publish, each sighting from its outage gets one notice" {
  with_broker(() => {
    subscribe("arm")
    tell("robot", ["move arm floor 0 {at(0)}"])
    simulate(only: [], () => {
      _ = tasks.map_index(3, i => {
        if i == 0 {
          say("robot", "move arm floor 1000000 {at(0)}")
        } else {
          say("camera{i}", "see part floor 4 {at(0)}")
        }
      })
    })

    expect receive("arm").lines().sorted()
      == ["missing 1 part floor 4 gap arm floor", "missing 2 part floor 4 gap arm floor"]

    // Any that was still held would come first.
    expect say("arm", "wave") == "bye bad_command\n"
  })
}
