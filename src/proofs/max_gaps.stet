// Why a new longest gap only has to retry the conversions that it leaves in a gap.
part of hub

// The child's longest gap has become shorter, and its link has a gap at that time.
spec fn may_open_gap(before: Tree, child: Name, after: Tree, time: Time) -> Bool {
  (some(earlier), some(link)) = (before.links.get(child), after.links.get(child)) else return false
  link.history.max_gap < earlier.history.max_gap and link.history.lack_at(time) == :gap
}

proof fn only_new_gaps_matter(before: Tree, child: Name, max_gap: Span, after: Tree) {
  require has_new_max_gap(before, child, max_gap, after)
  claim every held: Held {
    every viewer: Name {
      if held.is_true(before, viewer)
          and not held.is_settled()
          and not may_open_gap(before, child, after, held.wait(viewer).time) {
        held.is_true(after, viewer)
      }
    }
  } by {
    (wait, seen) = (held.wait(viewer), held.request.sample())
    if held.is_true(before, viewer)
        and not held.is_settled()
        and not may_open_gap(before, child, after, wait.time) {
      notice_survives_max_gap(before, child, max_gap, after, seen, wait.from, wait.to, held.missing)
    }
  }

  claim every part: Part {
    if part.is_true(before)
        and part.place is :waiting(missing)
        and missing.may_arrive()
        and not may_open_gap(before, child, after, part.time()) {
      part.is_true(after)
    }
  } by {
    if part.is_true(before)
        and part.place is :waiting(missing)
        and missing.may_arrive()
        and not may_open_gap(before, child, after, part.time()) {
      (sighting, carrier) = (part.ride.sighting, part.ride.carrier)
      notice_survives_max_gap(
        before, child, max_gap, after, sighting.sample, sighting.frame, carrier, missing,
      )
    }
  }
}
