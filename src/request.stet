// What a subscriber is owed an answer to, and how that answer is worked out.
import ./convert { Missing, Outcome, Wait, is_measured, is_never_made_up, is_outcome }
import ./history { Sample, Time }
import ./parts { Part }
import ./pose { Pose }
import ./sighting { Sighting }
import ./tree { Name, Tree }

// Asks where a part is at `time`. A question has its own copy of the part, so it stays with the
// same ride whatever becomes of the label. If that ride is waiting, the copy waits as it does.
pub data Question { number: Int, time: Time, deadline: MonotonicTime, part: Part }

pub type Request = sighting(Frozen<Sighting>) | question(Frozen<Question>)

// Sightings and questions are numbered apart.
pub type Id = sighting(Int) | question(Int)

// If a question's part has no place, the outcome says what its ride lacks.
pub data Answer { request: Request, outcome: Outcome }

pub fn Request.id(self) -> Id {
  match self {
    :sighting(sighting) => :sighting(sighting.number)
    :question(question) => :question(question.number)
  }
}

// The conversion that it needs next, which lacks `missing`.
pub fn Request.wait(self, viewer: Name, missing: Missing) -> Wait {
  match self {
    :sighting(sighting) => sighting.wait(viewer, missing)
    :question(question) if question.part.is_waiting() => question.part.ride.wait(missing)
    :question(question) => Wait {
      from: question.part.ride.carrier,
      to: viewer,
      time: question.time,
      missing,
    }
  }
}

// What that conversion starts from.
pub spec fn Request.sample(self) -> Sample {
  match self {
    :sighting(sighting) => sighting.sample
    :question(question) if question.part.place is :placed(pose) => Sample {
      time: question.time,
      pose,
    }
    :question(question) => question.part.ride.sighting.sample
  }
}

// When it stops waiting. A question stops with its ride, if that's never placed.
pub fn Request.deadline(self) -> MonotonicTime {
  claim match self {
    :sighting(sighting) => result == sighting.deadline
    :question(question) => {
      ride_deadline = question.part.ride.sighting.deadline
      is_sooner = question.part.place is :waiting(_) and ride_deadline < question.deadline
      result == if is_sooner { ride_deadline } else { question.deadline }
    }
  }

  match self {
    :sighting(sighting) => sighting.deadline
    :question(question) if question.part.is_waiting() =>
      min(question.deadline, question.part.ride.sighting.deadline)
    :question(question) => question.deadline
  }
}

// Returns the answer that it would get if it waited no longer.
pub fn Request.answer(self, tree: Tree, viewer: Name) -> Answer {
  claim result.is_true(tree, viewer) and result.request.follows(self, tree)

  match self {
    :sighting(sighting) => Answer { request: self, outcome: sighting.convert(tree, viewer) }
    :question(question) if question.part.is_waiting() => {
      retried = Question { ..question.value, part: Part(question.part.ride, tree, can_wait: true) }
      Answer { outcome: retried.outcome(tree, viewer), request: :question(Frozen.of(retried)) }
    }
    :question(question) => Answer { request: self, outcome: question.outcome(tree, viewer) }
  }
}

fn Question.outcome(self, tree: Tree, viewer: Name) -> Outcome {
  match @part.place {
    :placed(pose) => convert.convert(tree, Sample { time: @time, pose }, @part.ride.carrier, viewer)
    :waiting(missing) | :unplaced(missing) => :missing(missing)
  }
}

// Whether a later sample may still change it.
pub fn Answer.may_wait(self) -> Bool {
  if @request is :question(question) and question.part.place is :unplaced(_) { return false }
  @outcome is :missing(missing) and missing.may_arrive()
}

// Whether that's the right answer for this viewer, as the links now stand.
pub spec fn Answer.is_true(self, tree: Tree, viewer: Name) -> Bool {
  match @request {
    :sighting(sighting) => sighting.has_outcome(tree, viewer, @outcome)
    :question(question) => match question.part.place {
      :placed(pose) => is_outcome(
        tree,
        Sample { time: question.time, pose },
        question.part.ride.carrier,
        viewer,
        @outcome,
      )
      :waiting(missing) => @outcome == :missing(missing) and question.part.is_true(tree)
      :unplaced(missing) => @outcome == :missing(missing)
    }
  }
}

// An arm is never sent after a part by a guess. Each moving link that took the part to its carrier
// was measured at the ride's time, and each from there to the arm at the time that it asked about.
pub proof fn is_never_guessed(
  question: Frozen<Question>,
  found: Pose,
  viewer: Name,
  when_placed: Tree,
  when_answered: Tree,
) {
  require question.part.is_true(when_placed)
  require Answer { request: :question(question), outcome: :converted(found) }.is_true(
    when_answered, viewer,
  )

  spec ride = question.part.ride
  claim is_measured(when_placed, ride.sighting.frame, ride.carrier, ride.sighting.sample.time)
  claim is_measured(when_answered, ride.carrier, viewer, question.time)

  if question.part.place is :placed(pose) {
    // The first step puts the part on its carrier.
    is_never_made_up(when_placed, ride.sighting.sample, ride.sighting.frame, ride.carrier, pose)

    // The second brings it to the arm.
    is_never_made_up(
      when_answered,
      Sample { time: question.time, pose },
      ride.carrier,
      viewer,
      found,
    )
  }
}

// It's the same request as `earlier`, though a ride that was waiting may have been tried again.
pub spec fn Request.follows(self, earlier: Request, tree: Tree) -> Bool {
  (:question(after), :question(before)) = (self, earlier) else return identical(self, earlier)
  after.number == before.number
    and after.time == before.time
    and after.deadline == before.deadline
    and after.part.follows(before.part, tree)
}
