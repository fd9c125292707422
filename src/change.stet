// What a new sample means for the conversions that are waiting.
//
// Every link may report while a request waits, so this has to tell what a sample means for it
// without going over its whole path. That's only done when its two trees are joined, when one side
// of the path has caught up, or when the wait is over.
part proofs/samples

import ./convert {
  Missing, Wait, gets_a_new_root, is_outcome, moves_up, next_late_link, notice_survives_sample,
}
import ./history { Sample, Time }
import ./parts { Part, Parts }
import ./subscriber { Held, Subscriber }
import ./tree { Name, Tree, Update, has_taken }

// What a sample did to its own link. That's quick to find, and shows that most samples affect no
// wait at all.
pub data Change {
  update: read Update,
  old_start: Time?,  // when the link's samples began before it
  start: Time?,      // and when they begin now
  gap_start: Time?,  // when the gap began, if it ends one
}

// Whether the link has just dropped the samples around that time, or left it in a gap.
pub fn Change.spoils(self, time: Time) -> Bool {
  (@old_start is some(from) and @start is some(to) and from <= time < to)
    or (@gap_start is some(last) and last < time < @update.sample.time)
}

// Returns false only if the wait still lacks what it did, wherever the link is in the tree.
pub fn Change.may_affect(self, wait: Wait) -> Bool {
  match wait.missing {
    :unlinked(from_root, to_root) => from_root == @update.child or to_root == @update.child
    :no_sample(awaited, _, _, _) =>
      @spoils(wait.time) or (wait.time <= @update.sample.time and awaited == @update.child)
  }
}

// A change, along with where its link is in the tree, which is slow to find.
pub data Impact {
  change: Change,
  root: Name?,        // the root above the link, if it's new
  under: Set<Name>?,  // the frames that hang from the link, if it spoils the time of some wait
}

pub fn Impact.new(change: Change, tree: Tree, spoils_a_wait: Bool) -> Impact {
  claim identical(result.change, change) and result.locates(tree)

  child = change.update.child
  Impact {
    change,
    root: if change.old_start is none { tree.root_of(child) } else { none },
    under: if spoils_a_wait { tree.frames_under(child) } else { none },
  }
}

// Whether the wait may be over, or may now be for something else.
pub fn Impact.affects(self, wait: Wait) -> Bool {
  @change.may_affect(wait) and not @spoils_off_path(wait)
}

// Whether the link spoils the wait's time, but isn't on its path. A link is on a path just if one
// end hangs from it and the other doesn't.
fn Impact.spoils_off_path(self, wait: Wait) -> Bool {
  wait.missing is :no_sample(..)
    and @change.spoils(wait.time)
    and @under is some(under)
    and under.has(wait.from) == under.has(wait.to)
}

// Returns what an affected wait lacks now, or none if it has to be tried again.
fn Impact.next_missing(self, tree: Tree, wait: Wait) -> Missing? {
  if not @change.may_affect(wait) { return none }
  match wait.missing {
    :unlinked(from_root, to_root) => {
      root = try @root
      if root == from_root or root == to_root { return none }
      child = @change.update.child
      if from_root == child { :unlinked(root, to_root) } else { :unlinked(from_root, root) }
    }
    :no_sample(_, parent, :late, top) if not @change.spoils(wait.time) =>
      next_late_link(tree, parent, top, wait.time)
    :no_sample(..) => none
  }
}

// Has each ride wait for what it lacks now, where that's known without trying it again.
pub fn Impact.move_parts_on(self, before: ProofOnly<Tree>, tree: Tree, edit parts: Parts) {
  proved require @describes(before, tree) and parts.has_true_waits(before)
  claim parts.waits_are_true_unless(tree, wait => @affects(wait))
  claim parts.matches(old parts, (part, earlier) => part.follows(earlier, tree))

  proof all_parts_after_sample(before, self, tree)
  parts.move_on(wait => @next_missing(tree, wait))
}

// Does the same for a subscriber's sightings and questions.
pub fn Impact.move_holds_on(
  self,
  before: ProofOnly<Tree>,
  tree: Tree,
  edit subscriber: Subscriber,
) {
  proved require @describes(before, tree) and subscriber.has_true_holds(before)
  claim subscriber.holds_are_true_unless(tree, wait => @affects(wait))
  claim subscriber.has_same_requests(old subscriber)

  proof all_holds_after_sample(before, self, tree)
  subscriber.move_on(wait => @next_missing(tree, wait))
}
