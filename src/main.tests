// These tests run the real main on a simulated network and clock, so a wait takes no time and a
// race can be repeated.
import tasks
import server/scenarios { checkpoint, send_sigterm, write_bytes }

with scenarios

fn with_server(scenario: fn()) {
  scenarios.run(main, settings: ["--listen", "127.0.0.1:8090"], scenario)
}

// Sends text on the named connection, which stays open, and returns what arrives within a second.
fn send(connection: Str, text: Str) -> Text {
  write_bytes(connection, text, 1s).bytes().utf8_lossy()
}

fn receive(connection: Str) -> Text { send(connection, "") }

// Sends `move`, for a link that's `x` along its parent's x axis and isn't turned.
fn move(connection: Str, link_and_time: Str, x: Int = 0) -> Text {
  send(connection, "move {link_and_time} {x} 0 0 0 0 0 1\n")
}

test "devices share one tree, and a refusal leaves the connection open" {
  with_server(() => {
    expect move("a", "arm floor 0") == "ok\n"
    expect move("b", "arm wall 0") == "error has_parent floor\n"
    expect move("b", "floor arm 0") == "error forms_loop\n"
    expect move("b", "hand arm 20") == "ok\n"
    expect move("a", "hand arm 10") == "error out_of_order\n"
  })
}

test "when three devices each add a side of a loop at once, just one is refused" {
  with_server(() => {
    replies = simulate(
      only: [],
      () => tasks.map_index(3, i => move("device{i}", "frame{i} frame{(i + 1) % 3} 0")),
    )
    expect replies.sorted() == ["error forms_loop\n", "ok\n", "ok\n"]
  })
}

test "a line that isn't a command closes the connection" {
  with_server(() => {
    reply = write_bytes("a", "wave arm\nmove arm floor 0 0 0 0 0 0 0 1\n", 1s)
    expect reply.bytes() == "bye bad_command\n"
    expect reply.is_closed()
    expect send("b", "x".repeat(1025) + "\n") == "bye too_long\n"
  })
}

test "a shutdown doesn't wait for an idle client" {
  with_server(() => {
    expect move("a", "arm floor 0") == "ok\n"
    since = checkpoint()
    send_sigterm()
    expect since.exit_codes() == [0]
    elapsed_ms = checkpoint().at - since.at
    expect elapsed_ms < 1000
    expect receive("a") == "bye shutting_down\n"
  })
}
