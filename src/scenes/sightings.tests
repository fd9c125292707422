// Who gets a sighting, and the pose that it has for them.
import server/scenarios { close, wait }
import ../main { at, receive, say, subscribe, tell, with_broker }

with scenarios

test "each subscriber gets a sighting in its own frame, or a notice" {
  with_broker(hold: "10s", () => {
    for frame in ["floor", "left", "right", "cart"] { subscribe(frame) }

    tell("arms", ["move left floor 100 {at(10)}", "move left floor 200 {at(20)}"])
    tell("arms", ["move right floor 160 {at(50)}"])
    expect say("camera", "see part floor 150 {at(100)}") == "ok 1\n"
    expect receive("floor") == "seen 1 part floor 150 {at(100)}\n"
    expect receive("left") == "seen 1 part floor 150 {at(85)}\n"
    expect receive("right") == "missing 1 part floor 150 too_old right floor\n"
    wait(10s)
    expect receive("cart") == "missing 1 part floor 150 unlinked floor cart\n"
    expect receive("camera") + receive("arms") == ""
  })
}

test "a wrist turns the shortest way between samples about different axes" {
  with_broker(hold: "10s", () => {
    subscribe("floor")
    expect say("robot", "move w floor 0 0 0 0 0.707106781 0 0 0.707106781") == "ok\n"
    expect say("robot", "move w floor 100 0 0 0 0 0 0.707106781 0.707106781") == "ok\n"
    tell("camera", ["see part w 50 {at(1)}"])
    (position, rotation) =
      ("0.666666667 0.666666667 0.333333333", "0.40824829 0 0.40824829 0.816496581")
    expect receive("floor") == "seen 1 part w 50 {position} {rotation}\n"
  })
}

test "a fixed link isn't waited for, and a new calibration leaves the past alone" {
  with_broker(hold: "10s", () => {
    subscribe("floor")
    expect say("camera", "fix camera floor 0 {at(5)}") == "ok\n"
    expect say("camera", "fix camera floor 1000 {at(6)}") == "ok\n"
    tell("camera", ["see part camera 999 {at(1)}", "see part camera 9000 {at(1)}"])
    expect receive("floor") == "seen 1 part camera 999 {at(6)}\nseen 2 part camera 9000 {at(7)}\n"
  })
}

test "a subscription starts with the next sighting, and a connection has only one" {
  with_broker(hold: "10s", () => {
    expect say("arm", "see part arm 0 {at(0)}") == "ok 1\n"
    subscribe("arm")
    expect say("arm", "subscribe floor") == "error already_subscribed\n"
    expect say("arm", "see part arm 5 {at(0)}") == "ok 2\nseen 2 part arm 5 {at(0)}\n"
  })
}

test "a subscriber that leaves makes room for another" {
  with_broker(hold: "10s", () => {
    for i in 0..32 { subscribe("arm{i}") }

    expect say("extra", "subscribe extra") == "error too_many_subscribers\n"
    close("arm7")
    wait(1s)
    subscribe("extra")
  })
}

test "a subscriber gets nothing that was held for the one whose place it took" {
  with_broker(hold: "10s", () => {
    subscribe("arm")
    subscribe("cart")
    tell("camera", ["see part floor 5 {at(0)}"])
    close("arm")
    wait(1s)
    subscribe("crane")
    wait(10s)
    expect receive("crane") == ""
    expect receive("cart") == "missing 1 part floor 5 unlinked floor cart\n"
  })
}
