// Why a sample only has to retry the conversions that its Change affects.
part of hub

spec fn Change.describes(self, before: Tree, after: Tree) -> Bool {
  has_taken(before, @update, after)
    and @old_start == before.oldest_time(@update.child)
    and @start == after.oldest_time(@update.child)
    and @gap_start == before.gap_start(@update)
}

proof fn others_stay_true(before: Tree, change: Change, after: Tree) {
  require change.describes(before, after)
  claim every seen: Sample {
    every from: Name {
      every to: Name {
        every missing: Missing {
          if is_outcome(before, seen, from, to, :missing(missing))
              and not change.affects(seen.time, missing) {
            is_outcome(after, seen, from, to, :missing(missing))
          }
        }
      }
    }
  } by {
    stays_missing(before, change.update, after, seen, from, to, missing)
  }
}

proof fn holds_stay_true(before: Tree, change: Change, after: Tree) {
  require change.describes(before, after)
  claim every held: Held {
    every viewer: Name {
      if held.is_true(before, viewer) and not change.affects(held.request.time(), held.missing) {
        held.is_true(after, viewer)
      }
    }
  } by {
    others_stay_true(before, change, after)
  }
}

proof fn waits_stay_true(before: Tree, change: Change, after: Tree) {
  require change.describes(before, after)
  claim every part: Part {
    if part.is_true(before)
        and part.place is :waiting(missing)
        and not change.affects(part.time(), missing) {
      part.is_true(after)
    }
  } by {
    others_stay_true(before, change, after)
  }
}
