// The parts that ride on carriers, and each one's place on its carrier.
import ./convert { Missing, Outcome, Wait }
import ./history { Time }
import ./pose { Pose }
import ./sighting { Sighting }
import ./tree { Name, Tree }

const max_parts = 4096

// From the sighting's time on, what it saw rests on the carrier.
pub data Ride { sighting: Sighting, carrier: Name }

pub fn Ride.wait(self, missing: Missing) -> Wait { @sighting.wait(@carrier, missing) }

// Where a ride's sighting is, in its carrier's coordinates. Only one that's waiting ever changes.
pub type Place = placed(Pose) | waiting(Missing) | unplaced(Missing)

pub data Part { ride: Frozen<Ride>, place: Place }

// Its place, or what it lacks, is what the links now give at the ride's time.
pub spec fn Part.is_true(self, tree: Tree) -> Bool {
  outcome: Outcome = match @place {
    :placed(pose) => :converted(pose)
    :waiting(missing) | :unplaced(missing) => :missing(missing)
  }

  @ride.sighting.has_outcome(tree, @ride.carrier, outcome)
}

// It waits just if it can, and a later sample may still place it.
pub spec fn Part.waits_if(self, can_wait: Bool) -> Bool {
  match @place {
    :placed(_) => true
    :waiting(missing) => can_wait and missing.may_arrive()
    :unplaced(missing) => not (can_wait and missing.may_arrive())
  }
}

// It's as it was `earlier`, unless it was waiting then and has been tried with these links.
pub spec fn Part.follows(self, earlier: Part, tree: Tree) -> Bool {
  identical(self, earlier)
    or (earlier.is_waiting()
      and identical(@ride, earlier.ride)
      and @is_true(tree)
      and @waits_if(true))
}

pub fn Part.new(take ride: Frozen<Ride>, tree: Tree, can_wait: Bool) -> Part {
  claim identical(result.ride, ride) and result.is_true(tree) and result.waits_if(can_wait)

  place: Place = match ride.sighting.convert(tree, ride.carrier) {
    :converted(pose) => :placed(pose)
    :missing(missing) if can_wait and missing.may_arrive() => :waiting(missing)
    :missing(missing) => :unplaced(missing)
  }

  Part { ride, place }
}

pub fn Part.time(self) -> Time { @ride.sighting.sample.time }

pub fn Part.is_waiting(self) -> Bool { @place is :waiting(_) }

pub type Parts {
  pub readonly by_label: Map<Name, Part> = Map(),
  waiting: Set<Name> = Set(),  // With this, a sample costs nothing for the parts that are settled.
}
  claim every label: Name {
    @waiting.has(label) == (@by_label.has(label) and @by_label[label].is_waiting())
  }
  claim every label, part in @by_label { part.ride.sighting.label == label }
  claim every _, part in @by_label {
    if part.is_waiting() { part.waits_if(true) }
  }
  claim @by_label.size <= max_parts

// Each ride that waits can't be placed yet, and what it waits for is what's missing now.
pub spec fn Parts.has_true_waits(self, tree: Tree) -> Bool {
  every _, part in @by_label {
    if part.is_waiting() { part.is_true(tree) }
  }
}

// It has the same labels as it had `earlier`, and each one's part passes `test` with the old one.
pub spec fn Parts.matches(self, earlier: Parts, test: fn(Part, Part) -> Bool) -> Bool {
  every label: Name {
    if earlier.by_label.has(label) {
      @by_label.has(label) and test(@by_label[label], earlier.by_label[label])
    } else {
      not @by_label.has(label)
    }
  }
}

// Each part but this label's is as it was, except that one more than the limit drops the oldest.
pub spec fn Parts.made_room_for(self, earlier: Parts, label: Name) -> Bool {
  is_new = not earlier.by_label.has(label)
  @by_label.size == min(earlier.by_label.size + if is_new { 1 } else { 0 }, max_parts)
    and every other: Name {
      other == label
        or identical(@by_label.get(other), earlier.by_label.get(other))
        or (is_new
          and earlier.by_label.size == max_parts
          and earlier.is_oldest(other)
          and not @by_label.has(other))
    }
}

spec fn Parts.is_oldest(self, label: Name) -> Bool {
  @by_label.has(label) and every _, part in @by_label {
    @by_label[label].ride.sighting.number <= part.ride.sighting.number
  }
}

pub spec fn Parts.lost_only(self, earlier: Parts, label: Name) -> Bool {
  not @by_label.has(label) and every other: Name {
    other == label or identical(@by_label.get(other), earlier.by_label.get(other))
  }
}

pub fn Parts.new() -> Parts { Parts {} }

// Replaces the part that has the same label, or else makes room for a new one.
pub fn Parts.put(edit self, take part: Part) {
  proved require if part.is_waiting() { part.waits_if(true) }
  claim identical(@by_label.get(part.ride.sighting.label), part)
  claim @made_room_for(old self, part.ride.sighting.label)

  label = copy part.ride.sighting.label
  if @by_label.size >= max_parts and not @by_label.has(label) and @oldest() is some(oldest) {
    _ = @forget(oldest)
  }

  if part.is_waiting() { @waiting.add(label) } else { @waiting.swap_remove(label) }
  @by_label[label] = part
}

// Finds the part whose ride was accepted longest ago.
fn Parts.oldest(self) -> Name? {
  claim if result is some(label) { @is_oldest(label) } else { @by_label.is_empty() }

  numbers = @by_label.map((_, part) => part.ride.sighting.number)
  @by_label.key_at(try numbers.find_min_by(number => number))
}

// Returns false if there's no such part.
pub fn Parts.forget(edit self, label: Name) -> Bool {
  claim result == (old @by_label).has(label) and @lost_only(old self, label)
  claim @by_label.size == old @by_label.size - if result { 1 } else { 0 }

  @waiting.swap_remove(label)
  @by_label.swap_remove(label) is not none
}

pub fn Parts.any_wait(self, test: fn(Wait) -> Bool) -> Bool {
  claim result or every _, part in @by_label {
    if part.place is :waiting(missing) { not test(part.ride.wait(missing)) }
  }

  @waiting.any(label => {
    part = @by_label[label]
    part.place is :waiting(missing) and test(part.ride.wait(missing))
  })
}

pub spec fn Part.moved_on(self, next: fn(Wait) -> Missing?) -> Part {
  if @place is :waiting(missing) and next(@ride.wait(missing)) is some(lacking) {
    Part { ride: @ride, place: :waiting(lacking) }
  } else {
    self
  }
}

// Has each waiting part wait for what `next` gives it, if that's anything.
pub fn Parts.move_on(edit self, next: fn(Wait) -> Missing?) {
  proved require every wait: Wait {
    if next(wait) is some(missing) { missing.may_arrive() }
  }

  claim @matches(old self, (part, earlier) => identical(part, earlier.moved_on(next)))

  for label in @waiting {
    invariant @by_label.size == old @by_label.size
    invariant every other: Name {
      if (old @by_label).get(other) is some(earlier) {
        @by_label.has(other)
          and identical(
            @by_label[other],
            if _rest.has(other) { earlier } else { earlier.moved_on(next) },
          )
      } else {
        not @by_label.has(other)
      }
    }

    edit part = @by_label[label]
    if part.place is :waiting(missing) and next(part.ride.wait(missing)) is some(lacking) {
      part.place = :waiting(lacking)
    }
  }
}

// Tries again to place each waiting part that `is_affected` picks.
pub fn Parts.retry(edit self, tree: Tree, is_affected: fn(Wait) -> Bool) {
  claim @matches(old self, (part, earlier) => part.follows(earlier, tree))
  claim if every _, part in old @by_label {
    if part.place is :waiting(missing) {
      is_affected(part.ride.wait(missing)) or part.is_true(tree)
    }
  } {
    @has_true_waits(tree)
  }

  for label in @waiting {
    invariant @by_label.size == old @by_label.size
    invariant every other: Name {
      if (old @by_label).get(other) is some(earlier) {
        @by_label.has(other)
          and if not _rest.has(other)
              and earlier.place is :waiting(missing)
              and is_affected(earlier.ride.wait(missing)) {
                part = @by_label[other]
                identical(part.ride, earlier.ride) and part.is_true(tree) and part.waits_if(true)
              } else {
                identical(@by_label[other], earlier)
              }
      } else {
        not @by_label.has(other)
      }
    }

    edit part = @by_label[label]
    if part.place is :waiting(missing) and is_affected(part.ride.wait(missing)) {
      part = Part(part.ride, tree, can_wait: true)
    }
  }

  @waiting.retain(label => @by_label[label].is_waiting())
}

// A ride that's still waiting at its deadline is unplaced, for what it lacks then.
pub spec fn Part.expired(self, now: MonotonicTime) -> Part {
  if @place is :waiting(missing) and @ride.sighting.deadline <= now {
    Part { ride: @ride, place: :unplaced(missing) }
  } else {
    self
  }
}

// Gives up on the rides whose hold is over.
pub fn Parts.expire(edit self, now: MonotonicTime) {
  claim @matches(old self, (part, earlier) => identical(part, earlier.expired(now)))

  for label in @waiting {
    invariant @by_label.size == old @by_label.size
    invariant every other: Name {
      if (old @by_label).get(other) is some(earlier) {
        @by_label.has(other)
          and identical(
            @by_label[other],
            if _rest.has(other) { earlier } else { earlier.expired(now) },
          )
      } else {
        not @by_label.has(other)
      }
    }

    edit part = @by_label[label]
    if part.place is :waiting(missing) and part.ride.sighting.deadline <= now {
      part.place = :unplaced(missing)
    }
  }

  @waiting.retain(label => @by_label[label].is_waiting())
}

pub fn Parts.next_deadline(self) -> MonotonicTime? {
  claim every _, part in @by_label {
    if part.is_waiting() { result is some(next) and next <= part.ride.sighting.deadline }
  }

  @waiting.map(label => @by_label[label].ride.sighting.deadline).min()
}
