// Why a sample only has to retry the conversions that its Change affects and can't move on, and a
// new longest gap only those that it leaves in a gap.
part of hub

spec fn Change.describes(self, before: Tree, after: Tree) -> Bool {
  has_taken(before, @update, after)
    and @old_start == before.oldest_time(@update.child)
    and @start == after.oldest_time(@update.child)
    and @gap_start == before.gap_start(@update)
    and (if @root is some(root) { after.has_root(@update.child, root) })
    and (if @under is some(frames) { after.has_under(@update.child, frames) })
}

// A wait that isn't affected still lacks what it did, and one that moves on lacks what it's told.
proof fn one_wait_after_sample(
  before: Tree,
  change: Change,
  after: Tree,
  seen: Sample,
  wait: Wait,
) {
  require change.describes(before, after), seen.time == wait.time
  require is_outcome(before, seen, wait.from, wait.to, :missing(wait.missing))
  claim change.affects(wait) or is_outcome(after, seen, wait.from, wait.to, :missing(wait.missing))
  claim if change.next_missing(after, wait) is some(next) {
    is_outcome(after, seen, wait.from, wait.to, :missing(next))
  }

  (update, from, to) = (change.update, wait.from, wait.to)
  if not change.affects(wait) {
    notice_survives_sample(before, update, after, seen, from, to, wait.missing)
  } else if change.next_missing(after, wait) is some(next) {
    match wait.missing {
      :unlinked(a, b) => if change.root is some(root) {
        gets_a_new_root(before, update, after, seen, from, to, a, b, root)
      }
      :no_sample(_, parent, _, top) =>
        moves_up(before, update, after, seen, from, to, parent, top, next)
    }
  }
}

// Once it has moved on, a hold is true of the new links, or else is about to be tried again.
proof fn all_holds_after_sample(before: Tree, change: Change, after: Tree) {
  require change.describes(before, after)
  claim every held: Held {
    every viewer: Name {
      moved = held.moved_on(viewer, wait => change.next_missing(after, wait))
      if held.is_true(before, viewer) and not held.is_settled() {
        moved.is_true(after, viewer)
          or (identical(moved, held) and change.affects(held.wait(viewer)))
      }
    }
  } by {
    if held.is_true(before, viewer) and not held.is_settled() {
      one_wait_after_sample(before, change, after, held.request.sample(), held.wait(viewer))
    }
  }
}

// So is each waiting part.
proof fn all_parts_after_sample(before: Tree, change: Change, after: Tree) {
  require change.describes(before, after)
  claim every part: Part {
    moved = part.moved_on(wait => change.next_missing(after, wait))
    if part.is_true(before) and part.place is :waiting(missing) {
      moved.is_true(after) or (identical(moved, part) and change.affects(part.ride.wait(missing)))
    }
  } by {
    if part.is_true(before) and part.place is :waiting(missing) {
      one_wait_after_sample(
        before,
        change,
        after,
        part.ride.sighting.sample,
        part.ride.wait(missing),
      )
    }
  }
}

// The child's longest gap has become shorter, and its link has a gap at that time.
spec fn may_open_gap(before: Tree, child: Name, after: Tree, time: Time) -> Bool {
  (some(earlier), some(link)) = (before.links.get(child), after.links.get(child)) else return false
  link.history.max_gap < earlier.history.max_gap and link.history.lack_at(time) == :gap
}

proof fn only_new_gaps_matter(before: Tree, child: Name, max_gap: Span, after: Tree) {
  require has_new_max_gap(before, child, max_gap, after)
  claim every held: Held {
    every viewer: Name {
      if held.is_true(before, viewer)
          and not held.is_settled()
          and not may_open_gap(before, child, after, held.wait(viewer).time) {
        held.is_true(after, viewer)
      }
    }
  } by {
    (wait, seen) = (held.wait(viewer), held.request.sample())
    if held.is_true(before, viewer)
        and not held.is_settled()
        and not may_open_gap(before, child, after, wait.time) {
      notice_survives_max_gap(before, child, max_gap, after, seen, wait.from, wait.to, held.missing)
    }
  }

  claim every part: Part {
    if part.is_true(before)
        and part.place is :waiting(missing)
        and missing.may_arrive()
        and not may_open_gap(before, child, after, part.time()) {
      part.is_true(after)
    }
  } by {
    if part.is_true(before)
        and part.place is :waiting(missing)
        and missing.may_arrive()
        and not may_open_gap(before, child, after, part.time()) {
      (sighting, carrier) = (part.ride.sighting, part.ride.carrier)
      notice_survives_max_gap(
        before, child, max_gap, after, sighting.sample, sighting.frame, carrier, missing,
      )
    }
  }
}
