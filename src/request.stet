// What a subscriber is owed an answer to, and how that answer is worked out.
import ./convert { Missing, Outcome, Wait, is_measured, is_never_made_up, is_outcome }
import ./history { Sample, Time }
import ./parts { Part, Place, Ride }
import ./pose { Pose }
import ./sighting { Sighting }
import ./tree { Name, Tree }

// Asks where a part is at `time`. A question keeps the part's ride, so it stays with that whatever
// becomes of the label. If the ride is waiting, the question works out its place for itself.
pub data Question {
  number: Int,
  time: Time,
  deadline: MonotonicTime,
  ride: Frozen<Ride>,
  progress: Progress,
}

// How far a question's ride has got. What it lacks while it waits is kept by the question's hold.
pub type Progress = placed(Pose) | waiting | unplaced(Missing)

pub fn Question.new(number: Int, time: Time, deadline: MonotonicTime, part: Part) -> Question {
  claim result.number == number and result.time == time and result.deadline == deadline
  claim identical(result.ride, part.ride) and match part.place {
    :placed(pose) => identical(result.progress, :placed(pose))
    :waiting(_) => result.progress is :waiting
    :unplaced(missing) => result.progress == :unplaced(missing)
  }

  Question { number, time, deadline, ride: part.ride, progress: progress_of(part.place) }
}

fn progress_of(place: Place) -> Progress {
  match place {
    :placed(pose) => :placed(pose)
    :waiting(_) => :waiting
    :unplaced(missing) => :unplaced(missing)
  }
}

pub type Request = sighting(Frozen<Sighting>) | question(Frozen<Question>)

// Sightings and questions are numbered apart.
pub type Id = sighting(Int) | question(Int)

// If a question's ride has no place, the outcome says what that lacks.
pub data Answer { request: Request, outcome: Outcome }

pub fn Request.id(self) -> Id {
  match self {
    :sighting(sighting) => :sighting(sighting.number)
    :question(question) => :question(question.number)
  }
}

// The conversion that it needs next, which lacks `missing`.
pub fn Request.wait(self, viewer: Name, missing: Missing) -> Wait {
  match self {
    :sighting(sighting) => sighting.wait(viewer, missing)
    :question(question) if question.progress is :waiting => question.ride.wait(missing)
    :question(question) => Wait {
      from: question.ride.carrier,
      to: viewer,
      time: question.time,
      missing,
    }
  }
}

// What that conversion starts from.
pub spec fn Request.sample(self) -> Sample {
  match self {
    :sighting(sighting) => sighting.sample
    :question(question) if question.progress is :placed(pose) => Sample {
      time: question.time,
      pose,
    }
    :question(question) => question.ride.sighting.sample
  }
}

// When it stops waiting. A question stops with its ride, if that's never placed.
pub fn Request.deadline(self) -> MonotonicTime {
  claim match self {
    :sighting(sighting) => result == sighting.deadline
    :question(question) => {
      ride_deadline = question.ride.sighting.deadline
      is_sooner = question.progress is :waiting and ride_deadline < question.deadline
      result == if is_sooner { ride_deadline } else { question.deadline }
    }
  }

  match self {
    :sighting(sighting) => sighting.deadline
    :question(question) if question.progress is :waiting =>
      min(question.deadline, question.ride.sighting.deadline)
    :question(question) => question.deadline
  }
}

// Returns the answer that it would get if it waited no longer.
pub fn Request.answer(self, tree: Tree, viewer: Name) -> Answer {
  claim result.is_true(tree, viewer) and result.request.follows(self, tree)

  match self {
    :sighting(sighting) => Answer { request: self, outcome: sighting.convert(tree, viewer) }
    :question(question) => match question.progress {
      :placed(pose) => Answer { request: self, outcome: question.convert(pose, tree, viewer) }
      :waiting => question.retry_ride(tree, viewer)
      :unplaced(missing) => Answer { request: self, outcome: :missing(missing) }
    }
  }
}

// Tries to place the question's ride, and answers with what comes of that.
fn Question.retry_ride(self, tree: Tree, viewer: Name) -> Answer {
  place = @ride.place(tree, can_wait: true)
  outcome: Outcome = match place {
    :placed(pose) => @convert(pose, tree, viewer)
    :waiting(missing) | :unplaced(missing) => :missing(missing)
  }

  retried = Question { ..self, progress: progress_of(place) }
  Answer { request: :question(Frozen.of(retried)), outcome }
}

// Brings a place on the carrier to the viewer, at the time that was asked about.
fn Question.convert(self, place: Pose, tree: Tree, viewer: Name) -> Outcome {
  convert.convert(tree, Sample { time: @time, pose: place }, @ride.carrier, viewer)
}

// Whether a later sample may still change it.
pub fn Answer.may_wait(self) -> Bool {
  if @request is :question(question) and question.progress is :unplaced(_) { return false }
  @outcome is :missing(missing) and missing.may_arrive()
}

// Whether that's the right answer for this viewer, as the links now stand.
pub spec fn Answer.is_true(self, tree: Tree, viewer: Name) -> Bool {
  match @request {
    :sighting(sighting) => sighting.has_outcome(tree, viewer, @outcome)
    :question(question) => match question.progress {
      :placed(pose) => is_outcome(
        tree,
        Sample { time: question.time, pose },
        question.ride.carrier,
        viewer,
        @outcome,
      )
      :waiting => @outcome is :missing(missing)
        and missing.may_arrive()
        and question.ride.sighting.has_outcome(tree, question.ride.carrier, @outcome)
      :unplaced(missing) => @outcome == :missing(missing)
    }
  }
}

// An arm is never sent after a part by a guess. Each moving link that took the part to its carrier
// was measured at the ride's time, and each from there to the arm at the time that it asked about.
pub proof fn is_never_guessed(
  question: Frozen<Question>,
  found: Pose,
  viewer: Name,
  when_placed: Tree,
  when_answered: Tree,
) {
  require question.was_settled_by(when_placed)
  require Answer { request: :question(question), outcome: :converted(found) }.is_true(
    when_answered, viewer,
  )

  spec ride = question.ride
  claim is_measured(when_placed, ride.sighting.frame, ride.carrier, ride.sighting.sample.time)
  claim is_measured(when_answered, ride.carrier, viewer, question.time)

  if question.progress is :placed(pose) {
    // The first step puts the part on its carrier.
    is_never_made_up(when_placed, ride.sighting.sample, ride.sighting.frame, ride.carrier, pose)

    // The second brings it to the arm.
    is_never_made_up(
      when_answered,
      Sample { time: question.time, pose },
      ride.carrier,
      viewer,
      found,
    )
  }
}

// It's the same request as `earlier`, though a ride that was waiting may have been tried again.
pub spec fn Request.follows(self, earlier: Request, tree: Tree) -> Bool {
  (:question(after), :question(before)) = (self, earlier) else return identical(self, earlier)
  after.number == before.number
    and after.time == before.time
    and after.deadline == before.deadline
    and identical(after.ride, before.ride)
    and (identical(after.progress, before.progress)
      or (before.progress is :waiting and after.was_settled_by(tree)))
}

// Its ride's place is what these links give, or it lacks what no later sample can give it.
pub spec fn Question.was_settled_by(self, tree: Tree) -> Bool {
  match @progress {
    :placed(pose) => @ride.sighting.has_outcome(tree, @ride.carrier, :converted(pose))
    :waiting => false
    :unplaced(missing) => @ride.sighting.has_outcome(tree, @ride.carrier, :missing(missing))
      and not missing.may_arrive()
  }
}
