import ./helpers { is_near, placed, sample }
import ./tree { Update }

fn tree_of(samples: [(Name, Name, Sample)]) -> Tree {
  var tree = Tree(100_000)
  for (child, parent, next) in samples {
    expect tree.add_sample(Update { child, parent, motion: :moving, sample: next }) is none
  }

  tree
}

// The camera faces backward, from 5 m along the floor's x axis. The arm swings half a turn about
// the floor's origin in 200 µs, while the gripper slides out along it from 1 m to 3 m.
fn cell() -> Tree {
  tree_of([
    ("camera", "floor", sample(0, 5.0, 0.0, 180.0)),
    ("camera", "floor", sample(300, 5.0, 0.0, 180.0)),
    ("arm", "floor", sample(50)),
    ("arm", "floor", sample(150, degrees: 90.0)),
    ("arm", "floor", sample(250, degrees: 180.0)),
    ("gripper", "arm", sample(0, 1.0)),
    ("gripper", "arm", sample(300, 3.0)),
  ])
}

fn Outcome.is_near(self, expected: Pose) -> Bool {
  self is :converted(pose) and is_near(pose, expected)
}

test "a pose goes up to the shared frame, and down to the viewer" {
  // The part is at (1, 3) on the floor. The gripper is at (0, 2), and faces along the floor's y.
  seen = sample(150, 4.0, -3.0)
  expect convert(cell(), seen, "camera", "floor").is_near(placed(1.0, 3.0, 180.0))
  expect convert(cell(), seen, "camera", "gripper").is_near(placed(1.0, -1.0, 90.0))
  expect convert(cell(), sample(150, 1.0, 3.0), "floor", "gripper")
    .is_near(placed(1.0, -1.0, -90.0))
}

test "a frame needs no link to see itself" {
  expect convert(Tree(100_000), sample(7, 1.0), "probe", "probe").is_near(placed(1.0, 0.0))
}

test "a link above both frames isn't needed" {
  expect convert(cell(), sample(each(0, 300)), "gripper", "arm") is :converted(_)
}

test "a link with no samples around the time is named, on either side of the path" {
  (from, to) = each(("camera", "gripper"), ("gripper", "camera"))
  expect convert(cell(), sample(251), from, to)
    == :missing(:no_sample("arm", "floor", :late, "floor"))
  expect convert(cell(), sample(49), from, to)
    == :missing(:no_sample("arm", "floor", :too_old, "floor"))
}

test "a link that's too old is named ahead of one that's late" {
  tree = tree_of([("a", "floor", sample(10)), ("b", "floor", sample(30))])
  (from, to) = each(("a", "b"), ("b", "a"))
  expect convert(tree, sample(20), from, to)
    == :missing(:no_sample("b", "floor", :too_old, "floor"))
}

test "of several links with the same lack, the first up from the sighting, then the viewer, is named" {
  (lack, time) = each((Lack.too_old, 5), (Lack.late, 15))
  links = [("hand", "arm"), ("arm", "floor"), ("lens", "mast"), ("mast", "floor")]
  covering = each(0..4)  // This many of the links, from the first, do cover the time.
  var samples = List<(Name, Name, Sample)>()
  for i, (child, parent) in links {
    samples.push((child, parent, sample(if i < covering { time } else { 10 })))
  }

  (child, parent) = links[covering]
  expect convert(tree_of(samples), sample(time), "hand", "lens")
    == :missing(:no_sample(child, parent, lack, "floor"))
}

test "frames in separate trees name their roots" {
  expect convert(cell(), sample(100), "camera", "cart") == :missing(:unlinked("floor", "cart"))
}
