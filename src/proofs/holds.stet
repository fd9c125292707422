// Why a sample only has to retry the conversions that its Change affects.
part of hub

proof fn others_stay_true(before: Tree, change: Change, after: Tree) {
  require has_taken(before, change.update, after)
  require change.old_start == before.oldest_time(change.update.child)
  require change.start == after.oldest_time(change.update.child)
  require change.gap_start == before.gap_start(change.update)
  claim every seen: Sample {
    every from: Name {
      every to: Name {
        every missing: Missing {
          if is_outcome(before, seen, from, to, :missing(missing))
              and not change.affects(seen.time, missing) {
            is_outcome(after, seen, from, to, :missing(missing))
          }
        }
      }
    }
  } by {
    stays_missing(before, change.update, after, seen, from, to, missing)
  }
}
