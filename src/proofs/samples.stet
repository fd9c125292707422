// Why a sample only has to retry the conversions that its Impact affects and can't move on.
part of change

pub spec fn Change.describes(self, before: Tree, after: Tree) -> Bool {
  has_taken(before, @update, after)
    and @old_start == before.oldest_time(@update.child)
    and @start == after.oldest_time(@update.child)
    and @gap_start == before.gap_start(@update)
}

// What it says of its link's place in the tree is true.
pub spec fn Impact.locates(self, tree: Tree) -> Bool {
  (if @root is some(root) { tree.has_root(@change.update.child, root) })
    and (if @under is some(frames) { tree.has_under(@change.update.child, frames) })
}

pub spec fn Impact.describes(self, before: Tree, after: Tree) -> Bool {
  @change.describes(before, after) and @locates(after)
}

// A wait that isn't affected still lacks what it did, and one that moves on lacks what it's told.
proof fn one_wait_after_sample(
  before: Tree,
  impact: Impact,
  after: Tree,
  seen: Sample,
  wait: Wait,
) {
  require impact.describes(before, after), seen.time == wait.time
  require is_outcome(before, seen, wait.from, wait.to, :missing(wait.missing))
  claim impact.affects(wait) or is_outcome(after, seen, wait.from, wait.to, :missing(wait.missing))
  claim if impact.next_missing(after, wait) is some(next) {
    is_outcome(after, seen, wait.from, wait.to, :missing(next))
  }

  (update, from, to) = (impact.change.update, wait.from, wait.to)
  if not impact.affects(wait) {
    notice_survives_sample(before, update, after, seen, from, to, wait.missing)
  } else if impact.next_missing(after, wait) is some(next) {
    match wait.missing {
      :unlinked(a, b) => if impact.root is some(root) {
        gets_a_new_root(before, update, after, seen, from, to, a, b, root)
      }
      :no_sample(_, parent, _, top) =>
        moves_up(before, update, after, seen, from, to, parent, top, next)
    }
  }
}

// Once it has moved on, a hold is true of the new links, or else is about to be tried again.
proof fn all_holds_after_sample(before: Tree, impact: Impact, after: Tree) {
  require impact.describes(before, after)
  claim every held: Held {
    every viewer: Name {
      moved = held.moved_on(viewer, wait => impact.next_missing(after, wait))
      if held.is_true(before, viewer) and not held.is_settled() {
        moved.is_true(after, viewer)
          or (identical(moved, held) and impact.affects(held.wait(viewer)))
      }
    }
  } by {
    if held.is_true(before, viewer) and not held.is_settled() {
      one_wait_after_sample(before, impact, after, held.request.sample(), held.wait(viewer))
    }
  }
}

// So is each waiting part.
proof fn all_parts_after_sample(before: Tree, impact: Impact, after: Tree) {
  require impact.describes(before, after)
  claim every part: Part {
    moved = part.moved_on(wait => impact.next_missing(after, wait))
    if part.is_true(before) and part.place is :waiting(missing) {
      moved.is_true(after) or (identical(moved, part) and impact.affects(part.ride.wait(missing)))
    }
  } by {
    if part.is_true(before) and part.place is :waiting(missing) {
      one_wait_after_sample(
        before,
        impact,
        after,
        part.ride.sighting.sample,
        part.ride.wait(missing),
      )
    }
  }
}

// It takes no Impact to know that the waits which a change can't affect are still true.
pub proof fn only_affected_waits_matter(before: Tree, change: Change, after: Tree) {
  require change.describes(before, after)
  claim every held: Held {
    every viewer: Name {
      if held.is_true(before, viewer) and not held.is_settled() {
        held.is_true(after, viewer) or change.may_affect(held.wait(viewer))
      }
    }
  }

  claim every part: Part {
    if part.is_true(before) and part.place is :waiting(missing) {
      part.is_true(after) or change.may_affect(part.ride.wait(missing))
    }
  }

  impact = Impact { change, root: none, under: none }
  all_holds_after_sample(before, impact, after)
  all_parts_after_sample(before, impact, after)
}
