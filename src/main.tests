// The helpers for the tests in scenes/, which has a file for each subject. Those run the real main
// on a simulated network and clock, so a wait takes no time and a race can be repeated.
import server/scenarios { write_bytes, write_bytes_until }

// Runs the scenario against a fresh broker. An option that's none is left out. Few tests wait out
// this hold, so an answer that arrives wasn't held until its deadline. One of 10 s is still long
// enough for several sends.
pub fn with_broker(hold: Str? = "10m", max_gap: Str? = none, scenario: fn()) {
  var settings: List<Str> = ["--listen", "127.0.0.1:8090"]
  if hold is some(time) { settings.extend(["--hold", time]) }
  if max_gap is some(time) { settings.extend(["--max-gap", time]) }
  scenarios.run(main, settings: settings, scenario)
}

// Sends text on the named connection, which stays open, and returns what arrives within a second.
pub fn send(connection: Str, text: Str) -> Text {
  write_bytes(connection, text, 1s).bytes().utf8_lossy()
}

pub fn receive(connection: Str) -> Text { send(connection, "") }

// Sends one line, and returns its reply along with any answers that arrive.
pub fn say(connection: Str, line: Str) -> Text { send(connection, "{line}\n") }

// Sends lines one at a time, each of which has to be accepted.
pub fn tell(connection: Str, lines: [Text]) {
  for line in lines { expect say(connection, line).starts_with("ok") }
}

// Subscribes on a connection that's named after the frame.
pub fn subscribe(frame: Str) { expect say(frame, "subscribe {frame}") == "ok\n" }

// A pose that's `x` along the x axis and isn't turned.
pub fn at(x: F64) -> Text { "{x} 0 0 0 0 0 1" }

// Sends text, and returns all that arrives until the broker closes the connection.
pub fn send_last(connection: Str, text: Str) -> Text {
  reply = write_bytes_until(connection, text, 2m, _ => false)
  expect reply.is_closed()
  reply.bytes().utf8_lossy()
}

// A camera publishes sightings in the arm's frame, while nobody reads them.
pub fn flood(thousands: Int) {
  for _ in 0..thousands { _ = send("camera", "see part arm 5 {at(0)}\n".repeat(1000)) }
}

// A belt and an arm that each have a sample at 0. The floor has a subscriber.
pub fn set_up_belt_and_arm() {
  subscribe("floor")
  tell("cell", ["move belt floor 0 {at(0)}", "move arm floor 0 {at(0)}"])
}

// A camera, and a belt and a gripper whose samples reach 200000. The gripper has a subscriber.
pub fn set_up_conveyor() {
  expect say("cell", "fix cam floor 0 {at(1)}") == "ok\n"
  for (time, belt, gripper) in [(0, 0.0, 3.0), (100000, 0.5, 3.0), (200000, 1.0, 2.5)] {
    expect say("cell", "move belt floor {time} {at(belt)}") == "ok\n"
    expect say("cell", "move gripper floor {time} {at(gripper)}") == "ok\n"
  }

  subscribe("gripper")
}

// The camera sees a bolt on the belt.
pub fn bolt_ride(time: Int) -> Text { "ride bolt belt cam {time} {at(0.25)}" }

// The bolt has a place from its first ride, and the belt is late for its second.
pub fn ride_ahead_of_belt() {
  expect say("cell", bolt_ride(50000)) == "ok 1\n"
  expect say("cell", "move gripper floor 300000 {at(2.5)}") == "ok\n"
  expect say("cell", bolt_ride(250000)) == "ok 2\n"
  expect receive("gripper").count("seen") == 2
}
