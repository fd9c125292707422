// How links are made, refused and forgotten.
import tasks
import server/scenarios { close, wait }
import ../main { at, receive, say, send, subscribe, tell, with_broker }

with scenarios

test "devices share one tree, and a refusal leaves the connection open" {
  with_broker(hold: "10s", () => {
    expect say("a", "move arm floor 0 {at(0)}") == "ok\n"
    expect say("b", "move arm wall 0 {at(0)}") == "error has_parent floor\n"
    expect say("b", "move floor arm 0 {at(0)}") == "error forms_loop\n"
    expect say("b", "move hand arm 20 {at(0)}") == "ok\n"
    expect say("a", "move hand arm 10 {at(0)}") == "error out_of_order\n"
  })
}

test "a link can't change between moving and fixed" {
  with_broker(hold: "10s", () => {
    tell("a", ["fix camera floor 0 {at(0)}", "move arm floor 0 {at(0)}"])
    expect say("a", "move camera floor 1 {at(0)}") == "error is_fixed\n"
    expect say("a", "fix arm floor 1 {at(0)}") == "error is_moving\n"
  })
}

test "a link with several faults is refused for its parent, then its kind, then its time" {
  with_broker(() => {
    tell("cell", ["move arm floor 10 {at(0)}"])
    expect say("cell", "fix arm arm 5 {at(0)}") == "error has_parent floor\n"
    expect say("cell", "fix arm floor 5 {at(0)}") == "error is_moving\n"
    expect say("cell", "move arm floor 5 {at(0)}") == "error out_of_order\n"
  })
}

test "a full tree refuses a new link until one is unlinked, but names a loop first" {
  with_broker(() => {
    tell("cell", List.filled_by(256, i => "fix f{i + 1} f{i} 0 {at(1)}"))
    expect say("cell", "fix cam f0 0 {at(0)}") == "error too_many_links\n"
    expect say("cell", "fix f0 f256 0 {at(0)}") == "error forms_loop\n"
    tell("cell", ["unlink f256", "fix cam f0 0 {at(0)}"])
  })
}

test "when three devices each add a side of a loop at once, just one is refused" {
  with_broker(hold: "10s", () => {
    replies = simulate(
      only: [],
      () => tasks.map_index(3, i => say("device{i}", "move frame{i} frame{(i + 1) % 3} 0 {at(0)}")),
    )
    expect replies.sorted() == ["error forms_loop\n", "ok\n", "ok\n"]
  })
}

test "a link outlasts its device's connection" {
  with_broker(hold: "10s", () => {
    subscribe("arm")
    tell("robot", ["move arm floor 0 {at(0)}"])
    tell("camera", ["see part floor 5 {at(0)}"])
    close("robot")
    wait(1s)
    expect say("robot", "move arm floor 10 {at(10)}") == "ok\n"
    expect receive("arm") == "seen 1 part floor 5 {at(-5)}\n"
  })
}

test "a tool moves to another arm, and its new link isn't used for earlier sightings" {
  with_broker(hold: "10s", () => {
    subscribe("right")
    tell("robot", ["move left right 0 {at(10)}", "move left right 900 {at(10)}"])
    tell("robot", ["move tool left 100 {at(1)}"])
    tell("camera", ["see part tool 200 {at(0)}", "see part tool 300 {at(0)}"])
    expect send("robot", "unlink tool\nunlink tool\n") == "ok\nerror no_link\n"
    expect receive("right") == ""

    expect say("robot", "move tool right 300 {at(2)}") == "ok\n"
    expect receive("right")
      == "missing 1 part tool 200 too_old tool right\nseen 2 part tool 300 {at(2)}\n"
  })
}
