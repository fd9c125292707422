// Why a sample only has to retry the sightings that `is_affected` picks.
part of hub

proof fn others_stay_true(before: Tree, update: Update, after: Tree) {
  require has_taken(before, update, after)
  claim every held: Held {
    every viewer: Name {
      if held.is_true(before, viewer)
          and not is_affected(
            held,
            update,
            before.oldest_time(update.child),
            after.oldest_time(update.child),
            before.gap_start(update),
          ) {
        held.is_true(after, viewer)
      }
    }
  } by {
    stays_missing(
      before, update, after, held.sighting.sample, held.sighting.frame, viewer, held.missing,
    )
  }
}
