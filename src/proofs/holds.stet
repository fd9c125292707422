// Why a sample only has to retry the conversions that its Change affects, and a new longest gap
// only those that it leaves in a gap.
part of hub

spec fn Change.describes(self, before: Tree, after: Tree) -> Bool {
  has_taken(before, @update, after)
    and @old_start == before.oldest_time(@update.child)
    and @start == after.oldest_time(@update.child)
    and @gap_start == before.gap_start(@update)
}

proof fn others_stay_true(before: Tree, change: Change, after: Tree) {
  require change.describes(before, after)
  claim every seen: Sample {
    every from: Name {
      every to: Name {
        every missing: Missing {
          if is_outcome(before, seen, from, to, :missing(missing))
              and not change.affects(seen.time, missing) {
            is_outcome(after, seen, from, to, :missing(missing))
          }
        }
      }
    }
  } by {
    stays_missing(before, change.update, after, seen, from, to, missing)
  }
}

proof fn holds_stay_true(before: Tree, change: Change, after: Tree) {
  require change.describes(before, after)
  claim every held: Held {
    every viewer: Name {
      if held.is_true(before, viewer) and not change.affects(held.request.time(), held.missing) {
        held.is_true(after, viewer)
      }
    }
  } by {
    others_stay_true(before, change, after)
  }
}

proof fn waits_stay_true(before: Tree, change: Change, after: Tree) {
  require change.describes(before, after)
  claim every part: Part {
    if part.is_true(before)
        and part.place is :waiting(missing)
        and not change.affects(part.time(), missing) {
      part.is_true(after)
    }
  } by {
    others_stay_true(before, change, after)
  }
}

// The child's longest gap has become shorter, and its link has a gap at that time.
spec fn may_open_gap(before: Tree, child: Name, after: Tree, time: Time) -> Bool {
  (some(earlier), some(link)) = (before.links.get(child), after.links.get(child)) else return false
  link.history.max_gap < earlier.history.max_gap and link.history.lack_at(time) == :gap
}

proof fn only_new_gaps_matter(before: Tree, child: Name, max_gap: Int, after: Tree) {
  require has_new_max_gap(before, child, max_gap, after)
  claim every held: Held {
    every viewer: Name {
      if held.is_true(before, viewer)
          and held.missing.may_arrive()
          and not may_open_gap(before, child, after, held.request.time()) {
        held.is_true(after, viewer)
      }
    }
  }

  claim every part: Part {
    if part.is_true(before)
        and part.place is :waiting(missing)
        and missing.may_arrive()
        and not may_open_gap(before, child, after, part.time()) {
      part.is_true(after)
    }
  }

  prove every seen: Sample {
    every from: Name {
      every to: Name {
        every missing: Missing {
          if is_outcome(before, seen, from, to, :missing(missing))
              and missing.may_arrive()
              and not may_open_gap(before, child, after, seen.time) {
            is_outcome(after, seen, from, to, :missing(missing))
          }
        }
      }
    }
  } by {
    stays_waiting(before, child, max_gap, after, seen, from, to, missing)
  }
}
