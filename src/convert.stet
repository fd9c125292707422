// Converts a pose from one frame's coordinates into another's, or says which link is missing.
import ./history { Gap, Sample, Time }
import ./pose { Pose }
import ./tree { Name, Tree }

pub type Missing =
  | no_sample(child: Name, parent: Name, gap: Gap)
  | unlinked(from_root: Name, to_root: Name)  // The two frames are in separate trees.

// Samples only come in order, so waiting can't help a sighting that's older than a link's samples.
pub fn Missing.may_arrive(self) -> Bool { self is not :no_sample(_, _, :too_old) }

pub type Outcome = converted(Pose) | missing(Missing)

// Two chains of frames. Each climbs from one end of the path to the nearest frame that's above
// both ends, or to its own root if there's no such frame.
data Path { from: List<Name>, to: List<Name> }

pub fn convert(tree: Tree, seen: Sample, from: Name, to: Name) -> Outcome {
  path = find_path(tree, from, to)
  if missing_link(tree, path, seen.time) is some(missing) { return :missing(missing) }
  source = pose_in_top(tree, path.from, seen.time)
  viewer = pose_in_top(tree, path.to, seen.time)
  :converted(viewer.inverse().times(source.times(seen.pose)))
}

// Links above the nearest shared frame carry both ends alike, so they're left out. A sighting then
// doesn't wait for them.
fn find_path(tree: Tree, from: Name, to: Name) -> Path {
  claim tree.is_chain(result.from) and result.from[0] == from
  claim tree.is_chain(result.to) and result.to[0] == to

  var up = tree.lineage(from), down = tree.lineage(to)
  while up.size > 1 and down.size > 1 and up[up.size - 2] == down[down.size - 2] {
    invariant tree.is_chain(up) and up[0] == from
    invariant tree.is_chain(down) and down[0] == to

    up.pop()
    down.pop()
  }

  Path { from: up, to: down }
}

// A link that's too old is named ahead of one that's late, since waiting can't help then.
fn missing_link(tree: Tree, path: Path, time: Time) -> Missing? {
  proved require tree.is_chain(path.from) and tree.is_chain(path.to)
  claim if result is none {
    is_covered(tree, path.from, time) and is_covered(tree, path.to, time)
  }

  if top(path.from) != top(path.to) { return :unlinked(top(path.from), top(path.to)) }
  first_with_gap(tree, path.from, time, :too_old)
    else first_with_gap(tree, path.to, time, :too_old)
    else first_with_gap(tree, path.from, time, :late)
    else first_with_gap(tree, path.to, time, :late)
}

spec fn is_covered(tree: Tree, chain: [Name], time: Time) -> Bool {
  every i in 0..chain.size - 1 {
    tree.links.has(chain[i]) and tree.links[chain[i]].history.gap_at(time) is none
  }
}

fn first_with_gap(tree: Tree, chain: [Name], time: Time, gap: Gap) -> Missing? {
  proved require tree.is_chain(chain)
  claim if result is none {
    every i in 0..chain.size - 1 { tree.links[chain[i]].history.gap_at(time) != gap }
  }

  for i in 0..chain.size - 1 {
    if tree.links[chain[i]].history.gap_at(time) == gap {
      return :no_sample(chain[i], chain[i + 1], gap)
    }
  }

  none
}

// Returns the pose of the chain's first frame in the coordinates of its last.
fn pose_in_top(tree: Tree, chain: [Name], time: Time) -> Pose {
  proved require is_covered(tree, chain, time)

  var total = Pose.identity()
  for i in 0..chain.size - 1 {
    total = tree.links[chain[i]].history.pose_at(time).times(total)
  }

  total
}

fn top(chain: [Name]) -> Name {
  proved require chain.size > 0

  chain[chain.size - 1]
}
