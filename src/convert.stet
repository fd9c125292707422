// Converts a pose from one frame's coordinates into another's, or says which link is missing.
part proofs/outcomes

import ./history { Lack, Sample, Span, Time }
import ./pose { Pose }
import ./tree {
  Name, Tree, Update, ends_under_none, has_new_max_gap, has_taken, is_short, is_under_along,
  never_descends,
}

// `top` is the path's highest frame. A notice leaves it out, but a wait needs it to move on.
pub type Missing =
  | no_sample(child: Name, parent: Name, lack: Lack, top: Name)
  | unlinked(from_root: Name, to_root: Name)  // The two frames are in separate trees.

// Samples only come in order, so waiting can't help a sighting that's older than a link's latest.
pub fn Missing.may_arrive(self) -> Bool { self is not :no_sample(_, _, :too_old | :gap, _) }

pub type Outcome = converted(Pose) | missing(Missing)

// A conversion that waits, and what it lacks.
pub data Wait { from: read Name, to: read Name, time: Time, missing: read Missing }

// Two chains of frames. Each climbs from one end of the path to the nearest frame that's above
// both ends, or to its own root if there's no such frame.
data Path { from: List<Name>, to: List<Name> }

pub fn convert(tree: Tree, seen: Sample, from: Name, to: Name) -> Outcome {
  claim is_outcome(tree, seen, from, to, result)

  path = find_path(tree, from, to)
  if missing_link(tree, path, seen.time) is some(missing) { return :missing(missing) }
  source = pose_in_top(tree, path.from, seen.time)
  viewer = pose_in_top(tree, path.to, seen.time)
  :converted(viewer.inverse().times(source.times(seen.pose)))
}

// A pose is converted if the path is whole and each link's samples cover its time. Otherwise the
// outcome says what's missing.
pub spec fn is_outcome(tree: Tree, seen: Sample, from: Name, to: Name, outcome: Outcome) -> Bool {
  opaque

  any path: Path {
    is_path(tree, path, from, to) and is_outcome_along(tree, path, seen, outcome)
  }
}

// Only one outcome fits that description.
pub proof fn has_one_outcome(
  tree: Tree,
  seen: Sample,
  from: Name,
  to: Name,
  a: Outcome,
  b: Outcome,
) {
  require is_outcome(tree, seen, from, to, a), is_outcome(tree, seen, from, to, b)
  claim identical(a, b)

  paths_agree(tree, from, to)
}

// No position is made up. Each moving link that a pose is carried over was measured at its time.
pub proof fn is_never_made_up(tree: Tree, seen: Sample, from: Name, to: Name, pose: Pose) {
  require is_outcome(tree, seen, from, to, :converted(pose))
  claim is_measured(tree, from, to, seen.time)
}

pub spec fn is_measured(tree: Tree, from: Name, to: Name, time: Time) -> Bool {
  any path: Path {
    is_path(tree, path, from, to) and every child, link in tree.links {
      if path.crosses(child) and link.history.motion is :moving {
        link.history.was_measured_at(time)
      }
    }
  }
}

// A gap notice is never a false alarm.
pub proof fn names_a_real_gap(tree: Tree, seen: Sample, from: Name, to: Name, missing: Missing) {
  require is_outcome(tree, seen, from, to, :missing(missing))
  claim if missing is :no_sample(child, parent, :gap, _) {
    is_gap_on_path(tree, from, to, seen.time, child) and tree.links.get(child)?.parent == parent
  }
}

// Nor does a notice that could wait hide a gap.
pub proof fn hides_no_gap(tree: Tree, seen: Sample, from: Name, to: Name, missing: Missing) {
  require is_outcome(tree, seen, from, to, :missing(missing)), missing.may_arrive()
  claim every child: Name { not is_gap_on_path(tree, from, to, seen.time, child) }

  paths_agree(tree, from, to)
}

// A path joins the two frames, and the child's link is on it and has a gap at that time.
pub spec fn is_gap_on_path(tree: Tree, from: Name, to: Name, time: Time, child: Name) -> Bool {
  tree.links.has(child) and tree.links[child].history.has_gap_at(time) and any path: Path {
    is_path(tree, path, from, to) and path.from.last() == path.to.last() and path.crosses(child)
  }
}

spec fn Path.crosses(self, child: Name) -> Bool {
  (any i in 0..@from.size - 1 { @from[i] == child }) or any i in 0..@to.size - 1 { @to[i] == child }
}

spec fn is_outcome_along(tree: Tree, path: Path, seen: Sample, outcome: Outcome) -> Bool {
  match outcome {
    :converted(pose) =>
      is_complete(tree, path, seen.time) and identical(pose, carried(tree, path, seen))
    :missing(missing) =>
      not is_complete(tree, path, seen.time) and is_missing_from(tree, path, seen.time, missing)
  }
}

// The sighting goes up its own chain and down the viewer's, as each link stood at its time.
spec fn carried(tree: Tree, path: Path, seen: Sample) -> Pose {
  require is_complete(tree, path, seen.time)

  in_top = stacked(tree, path.from, path.from.size - 1, seen.time).times(seen.pose)
  stacked(tree, path.to, path.to.size - 1, seen.time).inverse().times(in_top)
}

// The pose of the chain's first frame, in the frame that's `count` links above it.
spec fn stacked(tree: Tree, chain: [Name], count: Int, time: Time) -> Pose {
  require count < chain.size, is_covered(tree, chain, time)

  if count <= 0 { return Pose.identity() }
  tree.links[chain[count - 1]].history.pose_at(time).times(stacked(tree, chain, count - 1, time))
}

spec fn is_complete(tree: Tree, path: Path, time: Time) -> Bool {
  path.from.last() == path.to.last()
    and is_covered(tree, path.from, time)
    and is_covered(tree, path.to, time)
}

spec fn is_covered(tree: Tree, chain: [Name], time: Time) -> Bool {
  every i in 0..chain.size - 1 {
    tree.links.has(chain[i]) and tree.links[chain[i]].history.lack_at(time) is none
  }
}

// A notice names two different roots that the path ends at, or a link on it that has that lack. One
// that's too old comes first, then a gap, then one that's late, and within each kind the sighting's
// side comes ahead of the viewer's.
spec fn is_missing_from(tree: Tree, path: Path, time: Time, missing: Missing) -> Bool {
  match missing {
    :unlinked(from_root, to_root) => path.from.last() == from_root
      and path.to.last() == to_root
      and from_root != to_root
      and not tree.links.has(from_root)
      and not tree.links.has(to_root)
    :no_sample(child, parent, lack, top) => path.from.last() == top
      and path.to.last() == top
      and tree.links.get(child)?.parent == parent
      and (lack is :too_old
        or (is_free_of(tree, path.from, time, :too_old)
          and is_free_of(tree, path.to, time, :too_old)))
      and (lack is not :late
        or (is_free_of(tree, path.from, time, :gap) and is_free_of(tree, path.to, time, :gap)))
      and (is_first_with(tree, path.from, time, lack, child)
        or (is_free_of(tree, path.from, time, lack)
          and is_first_with(tree, path.to, time, lack, child)))
  }
}

spec fn has_lack(tree: Tree, child: Name, time: Time, lack: Lack) -> Bool {
  tree.links.has(child) and tree.links[child].history.lack_at(time) == lack
}

spec fn is_free_of(tree: Tree, chain: [Name], time: Time, lack: Lack) -> Bool {
  every i in 0..chain.size - 1 { not has_lack(tree, chain[i], time, lack) }
}

// Going up the chain, the child's link is the first that has the lack.
spec fn is_first_with(tree: Tree, chain: [Name], time: Time, lack: Lack, child: Name) -> Bool {
  has_lack(tree, child, time, lack) and any at in 0..chain.size - 1 {
    chain[at] == child and every i in 0..at { not has_lack(tree, chain[i], time, lack) }
  }
}

// Links above the nearest shared frame carry both ends alike, so they're left out. A sighting then
// doesn't wait for them.
fn find_path(tree: Tree, from: Name, to: Name) -> Path {
  claim is_path(tree, result, from, to)

  var up = tree.lineage(from), down = tree.lineage(to)
  while up.size > 1 and down.size > 1 and up[up.size - 2] == down[down.size - 2] {
    up.pop()
    down.pop()
  }

  Path { from: up, to: down }
}

spec fn is_path(tree: Tree, path: Path, from: Name, to: Name) -> Bool {
  tree.is_chain(path.from)
    and path.from[0] == from
    and tree.is_chain(path.to)
    and path.to[0] == to
    and ends_together_or_at_roots(tree, path.from, path.to)
    and not shares_last_link(path.from, path.to)
}

spec fn ends_together_or_at_roots(tree: Tree, up: [Name], down: [Name]) -> Bool {
  up.last() is some(a)
    and down.last() is some(b)
    and (a == b or not (tree.links.has(a) or tree.links.has(b)))
}

spec fn shares_last_link(up: [Name], down: [Name]) -> Bool {
  up.size > 1 and down.size > 1 and up[up.size - 2] == down[down.size - 2]
}

// A link that's too old or has a gap is named ahead of one that's late, since waiting can't help
// then.
fn missing_link(tree: Tree, path: Path, time: Time) -> Missing? {
  proved require tree.is_chain(path.from) and tree.is_chain(path.to)
  proved require ends_together_or_at_roots(tree, path.from, path.to)
  claim (result is none) == is_complete(tree, path, time)
  claim if result is some(missing) { is_missing_from(tree, path, time, missing) }

  if last_frame(path.from) != last_frame(path.to) {
    return :unlinked(last_frame(path.from), last_frame(path.to))
  }

  lack = try worse(worst_lack(tree, path.from, time), worst_lack(tree, path.to, time))
  first_with_lack(tree, path.from, time, lack) else first_with_lack(tree, path.to, time, lack)
}

// Returns the one that a notice names first.
fn worse(a: Lack?, b: Lack?) -> Lack? {
  if a == :too_old or b == :too_old { return :too_old }
  if a == :gap or b == :gap { return :gap }
  a else b
}

fn worst_lack(tree: Tree, chain: [Name], time: Time) -> Lack? {
  proved require tree.is_chain(chain)
  claim if result is some(lack) { not is_free_of(tree, chain, time, lack) }
  claim every lack: Lack {
    is_free_of(tree, chain, time, lack) or worse(result, lack) == result
  }

  var worst: Lack? = none
  for i in 0..chain.size - 1 {
    worst = worse(worst, tree.links[chain[i]].history.lack_at(time))
  }

  worst
}

fn first_with_lack(tree: Tree, chain: [Name], time: Time, lack: Lack) -> Missing? {
  proved require tree.is_chain(chain)
  claim (result is none) == is_free_of(tree, chain, time, lack)
  claim if result is some(missing) {
    missing is :no_sample(child, parent, named_lack, top)
      and named_lack == lack
      and chain.last() == top
      and tree.links.get(child)?.parent == parent
      and is_first_with(tree, chain, time, lack, child)
  }

  for i in 0..chain.size - 1 {
    if tree.links[chain[i]].history.lack_at(time) == lack {
      return :no_sample(chain[i], chain[i + 1], lack, last_frame(chain))
    }
  }

  none
}

// Finds the first link that's late, going up from `frame` to `top`.
pub fn next_late_link(tree: Tree, frame: Name, top: Name, time: Time) -> Missing? {
  claim if result is some(next) { is_next_late(tree, frame, top, time, next) }
  claim terminates

  var child: read Name = frame
  spec var steps = 0
  while child != top {
    decreases tree.headroom(child)
    invariant steps >= 0 and every chain: [Name] {
      if tree.is_chain(chain) and chain[0] == frame and chain.last() == top {
        steps < chain.size
          and chain[steps] == child
          and every i in 0..steps { not has_lack(tree, chain[i], time, :late) }
      }
    }

    link = try tree.links.get(child)
    if link.history.is_late(time) { return :no_sample(child, link.parent, :late, top) }
    child = link.parent
    spec steps += 1
  }

  none
}

pub spec fn is_next_late(tree: Tree, frame: Name, top: Name, time: Time, next: Missing) -> Bool {
  :no_sample(child, parent, :late, named_top) = next else return false
  named_top == top and tree.links.get(child)?.parent == parent and every chain: [Name] {
    if tree.is_chain(chain) and chain[0] == frame and chain.last() == top {
      is_first_with(tree, chain, time, :late, child)
    }
  }
}

// Returns the pose of the chain's first frame in the coordinates of its last.
fn pose_in_top(tree: Tree, chain: [Name], time: Time) -> Pose {
  proved require chain.size > 0 and is_covered(tree, chain, time)
  claim identical(result, stacked(tree, chain, chain.size - 1, time))

  var total = Pose.identity()
  for i in 0..chain.size - 1 {
    total = tree.links[chain[i]].history.pose_at(time).times(total)
  }

  total
}

fn last_frame(chain: [Name]) -> Name {
  proved require chain.size > 0

  chain[chain.size - 1]
}
