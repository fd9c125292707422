// How a sighting waits for a late or absent link.
import tasks
import server/scenarios { wait, write_bytes }
import ../main { at, receive, say, send, subscribe, tell, with_broker }

with scenarios

test "a sighting waits for each late link on its path, and only for those" {
  with_broker(hold: "10s", () => {
    subscribe("arm")
    subscribe("gripper")
    tell("robot", ["move arm floor 100 {at(10)}", "move gripper arm 100 {at(1)}"])
    expect say("camera", "see part floor 150 {at(100)}") == "ok 1\n"
    tell("robot", ["move arm floor 140 {at(10)}"])
    expect receive("arm") == ""

    tell("robot", ["move arm floor 160 {at(20)}"])
    expect receive("arm") == "seen 1 part floor 150 {at(85)}\n"
    expect receive("gripper") == ""

    tell("robot", ["move gripper arm 150 {at(2)}"])
    expect receive("gripper") == "seen 1 part floor 150 {at(83)}\n"
    wait(20s)
    expect receive("arm") + receive("gripper") == ""
  })
}

test "a sighting waits for a link's first sample, which may come too late in time" {
  with_broker(hold: "10s", () => {
    subscribe("arm")
    tell("camera", ["see part floor 99 {at(0)}", "see part floor 100 {at(0)}"])
    tell("robot", ["move arm floor 100 {at(10)}"])
    expect receive("arm")
      == "missing 1 part floor 99 too_old arm floor\nseen 2 part floor 100 {at(-10)}\n"
  })
}

test "a notice names what is missing when it's sent" {
  with_broker(hold: "10s", () => {
    subscribe("arm")
    tell("robot", ["move arm floor 0 {at(0)}"])
    tell("camera", ["see part floor 5 {at(0)}"])
    tell("robot", ["unlink arm"])
    wait(10s)
    expect receive("arm") == "missing 1 part floor 5 unlinked floor arm\n"
  })
}

test "while a chain reports from its tip down, notices name the same link at the same moment" {
  (name, line, answer) = each(
    ("f0", "wave", "missing 1 p f3 5000 late f2 f1\nbye bad_command\n"),
    ("cell", "move f1 f0 200000 {at(1)}", "ok\nmissing 1 p f3 5000 gap f1 f0\n"),
  )
  with_broker(() => {
    subscribe("f0")
    tell("cell", List.filled_by(3, i => "move f{i + 1} f{i} 0 {at(1)}"))
    tell("cell", ["see p f3 5000 {at(0)}", "move f3 f2 10000 {at(1)}"])
    expect receive("f0") == ""
    expect say(name, line) + receive("f0") == answer
  })
}

test "a wait crosses to the subscriber's side once the sighting's side has caught up" {
  (name, line, answer) = each(
    ("arm", "wave", "missing 1 p belt 5000 late arm floor\nbye bad_command\n"),
    ("cell", "move arm floor 10000 {at(4)}", "ok\nseen 1 p belt 5000 {at(-1.5)}\n"),
  )
  with_broker(() => {
    subscribe("arm")
    tell("cell", ["move belt floor 0 {at(0)}", "move arm floor 0 {at(0)}"])
    tell("cell", ["see p belt 5000 {at(0)}", "move belt floor 10000 {at(1)}"])
    expect receive("arm") == ""
    expect say(name, line) + receive("arm") == answer
  })
}

test "a wait follows both of its trees to their new roots" {
  (name, line, answer) = each(
    ("hand", "wave", "missing 1 p cam 5 unlinked mast floor\nbye bad_command\n"),
    ("cell", "fix mast floor 0 {at(4)}", "ok\nseen 1 p cam 5 {at(2)}\n"),
  )
  with_broker(() => {
    subscribe("hand")
    tell("cell", ["see p cam 5 {at(0)}", "fix cam mast 0 {at(1)}"])
    tell("cell", ["fix hand arm 0 {at(1)}", "fix arm floor 0 {at(2)}"])
    expect receive("hand") == ""
    expect say(name, line) + receive("hand") == answer
  })
}

test "by default, each sighting is held for 250 ms" {
  with_broker(hold: none, () => {
    subscribe("arm")

    for number in 1..=2 {
      tell("camera", ["see part floor 1 {at(0)}"])  // This returns 100 ms after its reply.
      expect write_bytes("arm", "", 140ms).bytes() == ""
      expect write_bytes("arm", "", 20ms).bytes()
        == "missing {number} part floor 1 unlinked floor arm\n"
    }
  })
}

test "each held sighting has its own deadline" {
  with_broker(hold: "10s", () => {
    subscribe("arm")
    tell("camera", ["see part floor 2 {at(0)}"])
    wait(5s)
    tell("camera", ["see part floor 1 {at(0)}"])
    wait(5s)
    expect receive("arm") == "missing 1 part floor 2 unlinked floor arm\n"
    wait(5s)
    expect receive("arm") == "missing 2 part floor 1 unlinked floor arm\n"
  })
}

test "with no hold, a late link is named at once" {
  with_broker(hold: "0ms", () => {
    subscribe("arm")
    tell("robot", ["move arm floor 0 {at(0)}"])
    expect say("arm", "see part floor 5 {at(0)}") == "ok 1\nmissing 1 part floor 5 late arm floor\n"
  })
}

test "a sighting from the far future delays no other, and gets one notice" {
  with_broker(hold: "10s", () => {
    subscribe("arm")
    tell("robot", ["move arm floor 100 {at(0)}"])
    tell("camera", ["see part floor 9223372036854775807 {at(0)}", "see part floor 100 {at(0)}"])
    expect receive("arm") == "seen 2 part floor 100 {at(0)}\n"
    wait(10s)
    expect receive("arm") == "missing 1 part floor 9223372036854775807 late arm floor\n"
    tell("robot", ["move arm floor 9223372036854775807 {at(0)}"])
    expect receive("arm") == ""
  })
}

test "a sighting that there's no room to hold gets its notice at once" {
  with_broker(hold: "10s", () => {
    subscribe("arm")
    _ = send("camera", "see part floor 5 {at(0)}\n".repeat(513))
    expect receive("arm") == "missing 513 part floor 5 unlinked floor arm\n"
    tell("robot", ["move arm floor 5 {at(0)}"])
    expect receive("arm")
      == List.filled_by(512, i => "seen {i + 1} part floor 5 {at(0)}\n").join("")
  })
}

test "when cameras and an arm publish at once, each sighting is converted once" {
  with_broker(hold: "10s", () => {
    subscribe("arm")
    tell("robot", ["move arm floor 0 {at(0)}"])
    simulate(only: [], () => {
      _ = tasks.map_index(3, i => {
        if i == 0 {
          say("robot", "move arm floor 10 {at(10)}")
        } else {
          say("camera{i}", "see part floor 4 {at(0)}")
        }
      })
    })

    expect receive("arm").lines().sorted()
      == ["seen 1 part floor 4 {at(-4)}", "seen 2 part floor 4 {at(-4)}"]
    wait(20s)
    expect receive("arm") == ""
  })
}
