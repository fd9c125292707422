// The parts that ride on carriers, and each one's place on its carrier.
import ./convert { Missing, Outcome, Wait }
import ./history { Time }
import ./pose { Pose }
import ./sighting { Sighting }
import ./tree { Name, Tree }

const max_parts = 4096

// From the sighting's time on, what it saw rests on the carrier.
pub data Ride { sighting: Sighting, carrier: Name }

pub fn Ride.wait(self, missing: Missing) -> Wait { @sighting.wait(@carrier, missing) }

// Where a ride's sighting is, in its carrier's coordinates. Only one that's waiting ever changes.
pub type Place = placed(Pose) | waiting(Missing) | unplaced(Missing)

pub data Part { ride: Frozen<Ride>, place: Place }

// That place, or what it lacks, is what the links now give at the ride's time.
pub spec fn Ride.has_place(self, tree: Tree, place: Place) -> Bool {
  outcome: Outcome = match place {
    :placed(pose) => :converted(pose)
    :waiting(missing) | :unplaced(missing) => :missing(missing)
  }

  @sighting.has_outcome(tree, @carrier, outcome)
}

pub spec fn Part.is_true(self, tree: Tree) -> Bool { @ride.has_place(tree, @place) }

// It waits just if it can, and a later sample may still place it.
pub spec fn Place.waits_if(self, can_wait: Bool) -> Bool {
  match self {
    :placed(_) => true
    :waiting(missing) => can_wait and missing.may_arrive()
    :unplaced(missing) => not (can_wait and missing.may_arrive())
  }
}

// It's as it was `earlier`, unless it was waiting then and has been tried with these links.
pub spec fn Part.follows(self, earlier: Part, tree: Tree) -> Bool {
  identical(self, earlier)
    or (earlier.is_waiting()
      and identical(@ride, earlier.ride)
      and @is_true(tree)
      and @place.waits_if(true))
}

pub fn Part.new(take ride: Frozen<Ride>, tree: Tree, can_wait: Bool) -> Part {
  claim identical(result.ride, ride) and result.is_true(tree) and result.place.waits_if(can_wait)

  Part { place: ride.place(tree, can_wait), ride }
}

// Works out the ride's place from the links as they now stand.
pub fn Ride.place(self, tree: Tree, can_wait: Bool) -> Place {
  claim @has_place(tree, result) and result.waits_if(can_wait)

  match @sighting.convert(tree, @carrier) {
    :converted(pose) => :placed(pose)
    :missing(missing) if can_wait and missing.may_arrive() => :waiting(missing)
    :missing(missing) => :unplaced(missing)
  }
}

pub fn Part.time(self) -> Time { @ride.sighting.sample.time }

pub fn Part.is_waiting(self) -> Bool { @place is :waiting(_) }

pub type Parts {
  pub readonly by_label: Map<Name, Part> = Map(),
  waiting: Set<Name> = Set(),  // With this, a sample costs nothing for the parts that are settled.
}
  claim every label: Name {
    @waiting.has(label) == (@by_label.has(label) and @by_label[label].is_waiting())
  }
  claim every label, part in @by_label { part.ride.sighting.label == label }
  claim every _, part in @by_label {
    if part.is_waiting() { part.place.waits_if(true) }
  }
  claim @by_label.size <= max_parts

// Each ride that waits can't be placed yet, and what it waits for is what's missing now.
pub spec fn Parts.has_true_waits(self, tree: Tree) -> Bool {
  every _, part in @by_label {
    if part.is_waiting() { part.is_true(tree) }
  }
}

// So is each that `is_affected` doesn't pick.
pub spec fn Parts.waits_are_true_unless(self, tree: Tree, is_affected: fn(Wait) -> Bool) -> Bool {
  every _, part in @by_label {
    if part.place is :waiting(missing) {
      is_affected(part.ride.wait(missing)) or part.is_true(tree)
    }
  }
}

// It has the same labels as it had `earlier`, and each one's part passes `test` with the old one.
pub spec fn Parts.matches(self, earlier: Parts, test: fn(Part, Part) -> Bool) -> Bool {
  every label: Name {
    if earlier.by_label.has(label) {
      @by_label.has(label) and test(@by_label[label], earlier.by_label[label])
    } else {
      not @by_label.has(label)
    }
  }
}

// Each part but this label's is as it was, except that one more than the limit drops the oldest.
pub spec fn Parts.made_room_for(self, earlier: Parts, label: Name) -> Bool {
  is_new = not earlier.by_label.has(label)
  @by_label.size == min(earlier.by_label.size + if is_new { 1 } else { 0 }, max_parts)
    and every other: Name {
      other == label
        or identical(@by_label.get(other), earlier.by_label.get(other))
        or (is_new
          and earlier.by_label.size == max_parts
          and earlier.is_oldest(other)
          and not @by_label.has(other))
    }
}

spec fn Parts.is_oldest(self, label: Name) -> Bool {
  @by_label.has(label) and every _, part in @by_label {
    @by_label[label].ride.sighting.number <= part.ride.sighting.number
  }
}

pub spec fn Parts.lost_only(self, earlier: Parts, label: Name) -> Bool {
  not @by_label.has(label) and every other: Name {
    other == label or identical(@by_label.get(other), earlier.by_label.get(other))
  }
}

pub fn Parts.new() -> Parts { Parts {} }

// Replaces the part that has the same label, or else makes room for a new one.
pub fn Parts.put(edit self, take part: Part) {
  proved require if part.is_waiting() { part.place.waits_if(true) }
  claim identical(@by_label.get(part.ride.sighting.label), part)
  claim @made_room_for(old self, part.ride.sighting.label)

  label = copy part.ride.sighting.label
  if @by_label.size >= max_parts and not @by_label.has(label) and @oldest() is some(oldest) {
    _ = @forget(oldest)
  }

  if part.is_waiting() { @waiting.add(label) } else { @waiting.swap_remove(label) }
  @by_label[label] = part
}

// Finds the part whose ride was accepted longest ago.
fn Parts.oldest(self) -> Name? {
  claim if result is some(label) { @is_oldest(label) } else { @by_label.is_empty() }

  numbers = @by_label.map((_, part) => part.ride.sighting.number)
  @by_label.key_at(try numbers.find_min_by(number => number))
}

// Returns false if there's no such part.
pub fn Parts.forget(edit self, label: Name) -> Bool {
  claim result == (old @by_label).has(label) and @lost_only(old self, label)
  claim @by_label.size == old @by_label.size - if result { 1 } else { 0 }

  @waiting.swap_remove(label)
  @by_label.swap_remove(label) is not none
}

pub fn Parts.any_wait(self, test: fn(Wait) -> Bool) -> Bool {
  claim result or every _, part in @by_label {
    if part.place is :waiting(missing) { not test(part.ride.wait(missing)) }
  }

  @waiting.any(label => {
    part = @by_label[label]
    part.place is :waiting(missing) and test(part.ride.wait(missing))
  })
}

pub spec fn Part.moved_on(self, next: fn(Wait) -> Missing?) -> Part {
  if @place is :waiting(missing) and next(@ride.wait(missing)) is some(lacking) {
    Part { ride: @ride, place: :waiting(lacking) }
  } else {
    self
  }
}

// Has each waiting part wait for what `next` gives it, if that's anything.
pub fn Parts.move_on(edit self, next: fn(Wait) -> Missing?) {
  proved require every wait: Wait {
    if next(wait) is some(missing) { missing.may_arrive() }
  }

  claim @matches(old self, (part, earlier) => identical(part, earlier.moved_on(next)))

  @step_waiting((ride, missing) => :wait_for(next(ride.wait(missing)) else return :stay))
}

// Tries again to place each waiting part that `is_affected` picks.
pub fn Parts.retry(edit self, tree: Tree, is_affected: fn(Wait) -> Bool) {
  claim @matches(old self, (part, earlier) => part.follows(earlier, tree))
  claim if (old self).waits_are_true_unless(tree, is_affected) { @has_true_waits(tree) }

  @step_waiting((ride, missing) => {
    if is_affected(ride.wait(missing)) { :try_again(tree) } else { :stay }
  })
}

// A ride that's still waiting at its deadline is unplaced, for what it lacks then.
pub spec fn Part.expired(self, now: MonotonicTime) -> Part {
  if @place is :waiting(missing) and @ride.sighting.deadline <= now {
    Part { ride: @ride, place: :unplaced(missing) }
  } else {
    self
  }
}

// Gives up on the rides whose hold is over.
pub fn Parts.expire(edit self, now: MonotonicTime) {
  claim @matches(old self, (part, earlier) => identical(part, earlier.expired(now)))

  @step_waiting((ride, _) => if ride.sighting.deadline <= now { :give_up } else { :stay })
}

// What to do with a part that's waiting.
type Step = stay | wait_for(Missing) | try_again(read Tree) | give_up

// It's what `earlier` becomes by the step that `choose` picks, if it was waiting.
spec fn Part.took_step(self, earlier: Part, choose: fn(Ride, Missing) -> Step) -> Bool {
  :waiting(missing) = earlier.place else return identical(self, earlier)
  identical(@ride, earlier.ride) and match choose(earlier.ride, missing) {
    :stay => identical(@place, earlier.place)
    :wait_for(next) => identical(@place, :waiting(next))
    :try_again(tree) => @is_true(tree) and @place.waits_if(true)
    :give_up => identical(@place, :unplaced(missing))
  }
}

// Has each waiting part take the step that `choose` picks for its ride and what that lacks.
fn Parts.step_waiting(edit self, choose: fn(Ride, Missing) -> Step) {
  proved require every _, part in @by_label {
    if part.place is :waiting(missing) and choose(part.ride, missing) is :wait_for(next) {
      next.may_arrive()
    }
  }

  claim @matches(old self, (part, earlier) => part.took_step(earlier, choose))

  var is_any_settled = false
  for label in @waiting {
    invariant @by_label.size == old @by_label.size
    invariant every other: Name {
      if (old @by_label).get(other) is some(earlier) {
        @by_label.has(other)
          and (is_any_settled or @by_label[other].is_waiting() == earlier.is_waiting())
          and if _rest.has(other) {
            identical(@by_label[other], earlier)
          } else {
            @by_label[other].took_step(earlier, choose)
          }
      } else {
        not @by_label.has(other)
      }
    }

    edit part = @by_label[label]
    :waiting(missing) = part.place else continue
    part.place = match choose(part.ride, missing) {
      :stay => continue
      :wait_for(next) => :waiting(next)
      :try_again(tree) => part.ride.place(tree, can_wait: true)
      :give_up => :unplaced(missing)
    }

    if not part.is_waiting() { is_any_settled = true }
  }

  if is_any_settled { @waiting.retain(label => @by_label[label].is_waiting()) }
}

pub fn Parts.next_deadline(self) -> MonotonicTime? {
  claim every _, part in @by_label {
    if part.is_waiting() { result is some(next) and next <= part.ride.sighting.deadline }
  }

  @waiting.map(label => @by_label[label].ride.sighting.deadline).min()
}
