// The cell's coordinate frames, and the links that join them into trees.
part proofs/loops

import ./history { History, Motion, Sample, Span, Time, is_extended, is_gap }
import ./reply { Refusal }

const max_name_size = 64
const max_links = 256

const name_bytes =
  ascii_set_where(c => c is 'a'..='z' | 'A'..='Z' | '0'..='9' | '_' | '-' | '.' | '/' | ':')

pub type Name = Text
  where 1 <= it.size <= max_name_size and it.bytes.all(byte => name_bytes.has(byte))

pub type Link { pub readonly parent: Name, pub readonly history: History }

// A link is kept under its child's name, so a frame can't have two parents. Any name is a frame,
// and one that has no link is the root of its tree.
pub type Tree {
  pub readonly default_max_gap: Span,  // the longest gap that a new link starts with
  pub readonly links: Map<Name, Link> = Map(),
  heights: ProofOnly<Heights> = proof_only(Heights {}),
}
  // A parent is always higher than its child, which leaves no way to form a loop.
  claim every child, link in @links { @heights.of(child) < @heights.of(link.parent) }

// What a device says about one link.
pub data Update { child: Name, parent: Name, motion: Motion, sample: Sample }

pub fn Tree.new(default_max_gap: Span) -> Tree { Tree { default_max_gap } }

// Each frame but the last is a child of the next one.
pub spec fn Tree.is_chain(self, frames: [Name]) -> Bool {
  frames.size > 0 and every i in 0..frames.size - 1 {
    @links.has(frames[i]) and @links[frames[i]].parent == frames[i + 1]
  }
}

// No frame is its own ancestor, however many links lie between.
pub proof fn has_no_loop(tree: Tree, frames: [Name]) {
  require tree.is_chain(frames), frames.size > 1
  claim frames[0] != frames[frames.size - 1]

  chain_rises(tree, frames, frames.size - 1)
}

// Returns the frame, its parent, and so on up to the root.
pub fn Tree.lineage(self, frame: Name) -> List<Name> {
  claim @is_chain(result) and result[0] == frame and not @links.has(result[result.size - 1])
  claim terminates

  var frames: List<Name> = [frame]
  while @links.get(frames[frames.size - 1]) is some(link) {
    decreases @headroom(frames[frames.size - 1])

    frames.push(link.parent)
  }

  frames
}

pub fn Tree.root_of(self, frame: Name) -> Name {
  claim @has_root(frame, result)

  frames = @lineage(frame)
  frames[frames.size - 1]
}

pub spec fn Tree.has_root(self, frame: Name, root: Name) -> Bool {
  not @links.has(root) and any frames: [Name] {
    @is_chain(frames) and frames[0] == frame and frames.last() == root
  }
}

// Returns the child and all the frames below it, which are those that hang from its link.
pub fn Tree.frames_under(self, child: Name) -> Set<Name> {
  claim @has_under(child, result)

  var frames = Set.of([child])
  for frame, _ in @links {
    invariant every other: Name {
      frames.has(other) == (@is_under(other, child) and (other == child or not _rest.has(other)))
    }

    if @finds_above(frame, child) { frames.add(frame) }
  }

  frames
}

pub spec fn Tree.has_under(self, child: Name, frames: Set<Name>) -> Bool {
  every frame: Name { frames.has(frame) == @is_under(frame, child) }
}

pub spec fn Tree.is_under(self, frame: Name, child: Name) -> Bool {
  decreases @headroom(frame)
  claim if result { @heights.of(frame) <= @heights.of(child) }

  frame == child or (@links.has(frame) and @is_under(@links[frame].parent, child))
}

// Climbs from the frame, and returns whether it meets the child.
fn Tree.finds_above(self, frame: Name, child: Name) -> Bool {
  claim result == @is_under(frame, child)

  var above: read Name = frame
  while above != child {
    invariant @is_under(above, child) == @is_under(frame, child)

    above = (@links.get(above) else return false).parent
  }

  true
}

// Returns none if the child has no link.
pub fn Tree.oldest_time(self, child: Name) -> Time? {
  (try @links.get(child)).history.oldest().time
}

// Returns the time of the link's latest sample, if the update would leave a gap after it.
pub fn Tree.gap_start(self, update: Update) -> Time? {
  link = try @links.get(update.child)
  latest = link.history.latest().time
  if update.motion is :moving and is_gap(latest, update.sample.time, link.history.max_gap) {
    latest
  } else {
    none
  }
}

// Adds a sample to the link from the child to the parent. The first one makes the link.
pub fn Tree.add_sample(edit self, update: Update) -> Refusal? {
  claim (result is none) == (old self).accepts(update)
  claim if not (old @links).has(update.child) {
    (result == :forms_loop) == (old self).lineage(update.parent).has(update.child)
  }

  // The sample goes to its own link and no other, and a refusal changes nothing.
  claim if result is none { has_taken(old self, update, self) } else { identical(self, old self) }

  Update { child, parent, motion, sample } = update
  if edit @links.get(child) is some(link) {
    if link.parent != parent { return :has_parent(link.parent) }
    if link.history.motion != motion { return :has_motion(link.history.motion) }
    return if link.history.add(sample) { none } else { :out_of_order }
  }

  lineage = @lineage(parent)
  if lineage.has(child) { return :forms_loop }
  if @links.size >= max_links { return :too_many_links }

  // Lifting the parent and all above it makes room for the child below.
  @heights = proof_only(@heights.lifted(lineage, @heights.of(child) + 1))
  @links[child] = Link { parent, history: History(motion, @default_max_gap, sample) }
  none
}

// A link that exists takes any sample that fits it. A new one is only refused if its child is the
// parent or above it, or if there's no room.
pub spec fn Tree.accepts(self, update: Update) -> Bool {
  if @links.get(update.child) is some(link) {
    link.parent == update.parent
      and link.history.motion == update.motion
      and link.history.accepts(update.sample)
  } else {
    not @lineage(update.parent).has(update.child) and @links.size < max_links
  }
}

pub spec fn has_taken(before: Tree, update: Update, after: Tree) -> Bool {
  link = after.links.get(update.child) else return false
  differs_only_at(before, after, update.child)
    and link.parent == update.parent
    and link.history.motion == update.motion
    and if before.links.get(update.child) is some(earlier) {
      earlier.parent == link.parent and is_extended(earlier.history, update.sample, link.history)
    } else {
      identical(link.history.samples.items(), [update.sample])
        and link.history.max_gap == before.default_max_gap
    }
}

pub spec fn differs_only_at(before: Tree, after: Tree, child: Name) -> Bool {
  after.default_max_gap == before.default_max_gap and every other: Name {
    other == child or identical(after.links.get(other), before.links.get(other))
  }
}

// Gives the child's moving link its own longest gap.
pub fn Tree.set_max_gap(edit self, child: Name, max_gap: Span) -> Refusal? {
  claim result == (old self).max_gap_refusal(child)
  claim if result is none {
    has_new_max_gap(old self, child, max_gap, self)
  } else {
    identical(self, old self)
  }

  edit link = @links.get(child) else return :no_link
  if link.history.motion is :fixed { return :has_motion(:fixed) }
  link.history.set_max_gap(max_gap)
  none
}

pub spec fn Tree.max_gap_refusal(self, child: Name) -> Refusal? {
  match @links.get(child)?.history.motion {
    none => :no_link
    some(:fixed) => :has_motion(:fixed)
    some(:moving) => none
  }
}

// The child's link has that longest gap, and nothing else has changed.
pub spec fn has_new_max_gap(before: Tree, child: Name, max_gap: Span, after: Tree) -> Bool {
  (some(earlier), some(link)) = (before.links.get(child), after.links.get(child)) else return false
  differs_only_at(before, after, child)
    and link.history.max_gap == max_gap
    and link.parent == earlier.parent
    and link.history.motion == earlier.history.motion
    and identical(link.history.samples, earlier.history.samples)
}

// Forgets the child's link and its samples, which makes the child a root.
pub fn Tree.unlink(edit self, child: Name) -> Refusal? {
  claim if (old @links).has(child) { result is none } else { result == :no_link }
  claim not @links.has(child) and differs_only_at(old self, self, child)

  if @links.swap_remove(child) is none { :no_link } else { none }
}
