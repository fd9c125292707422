import ./helpers { placed, sample }
import ./tree { Update }

fn Tree.move_belt(edit self, time: Time, x: F64) {
  update = Update { child: "belt", parent: "floor", motion: :moving, sample: sample(time, x) }
  expect @add_sample(update) is none
}

// A bolt that's seen at 5 m along the floor, at time 10, when the belt's only sample is at 0.
fn waiting_bolt() -> (Parts, Tree) {
  var parts = Parts(), tree = Tree(100_000)
  tree.move_belt(0, 0.0)
  sighting = Sighting {
    number: 1,
    label: "bolt",
    frame: "floor",
    sample: sample(10, 5.0),
    deadline: Clock.monotonic() + 1s,
  }

  parts.put(Part(Frozen.of(Ride { sighting, carrier: "belt" }), tree, can_wait: true))
  expect parts.by_label["bolt"].place == :waiting(:no_sample("belt", "floor", :late, "floor"))
  expect parts.next_deadline() == sighting.deadline
  (parts, tree)
}

test "a ride is placed by the sample that it waits for, and stays so" {
  var (parts, tree) = waiting_bolt()
  tree.move_belt(20, 2.0)
  parts.retry(tree, _ => true)
  expect parts.next_deadline() is none

  parts.retry(Tree(100_000), _ => true)
  parts.expire(Clock.monotonic() + 1h)
  expect parts.by_label["bolt"].place == :placed(placed(4.0, 0.0))
}

test "a ride whose hold ends is unplaced for good" {
  var (parts, tree) = waiting_bolt()
  parts.expire(Clock.monotonic() + 999ms)
  expect parts.by_label["bolt"].is_waiting()

  parts.expire(Clock.monotonic() + 1s)
  expect parts.next_deadline() is none
  tree.move_belt(20, 2.0)
  parts.retry(tree, _ => true)
  expect parts.by_label["bolt"].place == :unplaced(:no_sample("belt", "floor", :late, "floor"))
}

test "a part that's forgotten waits no longer" {
  var (parts, _) = waiting_bolt()
  expect parts.forget("bolt") and not parts.forget("bolt")
  expect parts.next_deadline() is none
}
