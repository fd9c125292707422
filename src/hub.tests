// Takes random steps in a Broker and in model.tests, and compares every reply and every answer.
import vectors { vec3 }
import ./helpers
import ./model { Cell, Placement, Point, Report }
import ./pose { Pose }
import ./protocol

const hold_ms = 30

// With so few frames and times, steps often meet.
type Frame = a | b | c | d | e
type Label = bolt | nut
type Tick = Int where 0 <= it <= 8
type Shift = Int where -4 <= it <= 4

// Each sample has its own hinge, so a link tumbles as a wrist does.
table Hinge | direction: Point {
  roll      | [1.0, 0.0, 0.0]
  pitch     | [0.0, 1.0, 0.0]
  yaw       | [0.0, 0.0, 1.0]
  skew      | [2.0 / 7.0, -3.0 / 7.0, 6.0 / 7.0]
}

data Place { x: Shift, y: Shift, z: Shift, hinge: Hinge, turn: Shift }

type Step =
  | link(child: Frame, parent: Frame, is_fixed: Bool, time: Tick, place: Place)
  | advance(child: Frame, ticks: Tick, place: Place)  // another sample for a link that exists
  | set_max_gap(Frame, Tick)
  | unlink(Frame)
  | see(Frame, Tick, Place)
  | ride(label: Label, carrier: Frame, frame: Frame, time: Tick, place: Place)
  | forget(Label)
  | ask(viewer: Frame, label: Label, time: Tick)
  | wait(Tick)
  | subscribe(Frame)
  | leave(Frame)

// A sighting that a subscriber hasn't had its answer to.
data Debt {
  viewer: Frame,
  number: Int,
  label: Text,
  frame: Frame,
  time: Int,
  place: Place,
  deadline_ms: Int,
}

// Two poses are the same if they put three corners of a triangle in the same places.
const corners: [Point; 3] = [[0.0, 0.0, 0.0], [1.0, 0.0, 0.0], [0.0, 1.0, 0.0]]

// A ride's place is where its corners are on the carrier.
type Fate = waiting | placed(List<Point>) | unplaced(reason: Text)

data Trip {
  label: Label,
  carrier: Frame,
  frame: Frame,
  time: Int,
  place: Place,
  deadline_ms: Int,
  fate: Fate = :waiting,
}

// A question that hasn't had its answer. `trip` is an index into the run's trips.
data Inquiry { viewer: Frame, number: Int, trip: Int, time: Int, deadline_ms: Int }

type Run {
  broker: Broker,
  cell: Cell,
  viewers: Map<Frame, SubscriberId> = Map(),
  debts: List<Debt> = [],
  trips: List<Trip> = [],  // every ride that was ever accepted
  last_trips: Map<Label, Int> = Map(),
  inquiries: List<Inquiry> = [],
  question_counts: Map<Frame, Int> = Map(),
  sighting_count: Int = 0,
  start: MonotonicTime,
  now_ms: Int = 0,
}

// No two places are half a turn apart, where neither way around would be the shorter.
fn Place.angle(self) -> F64 { F64(@turn * 22).to_radians() }

fn Place.offset(self) -> Point { [F64(@x), F64(@y), F64(@z)] }

fn Place.in_model(self) -> Placement { Placement(@offset(), @hinge.direction, @angle()) }

fn Place.pose(self) -> Pose {
  [x, y, z] = @hinge.direction
  (sine, cosine) = ((@angle() / 2.0).sin(), (@angle() / 2.0).cos())
  pose.of(@offset(), [sine * x, sine * y, sine * z, cosine]) else panic("not a pose")
}

fn Run.now(self) -> MonotonicTime { @start + Duration.from_ms(@now_ms) }

fn line_for(refusal: Refusal?) -> Text { protocol.reply_line(Reply.done_unless(refusal)) }

fn Run.report(edit self, child: Frame, parent: Name, is_fixed: Bool, time: Int, place: Place) {
  refusal = @broker.add_sample(Update {
    child: child.name,
    parent,
    motion: if is_fixed { :fixed } else { :moving },
    sample: Sample { time, pose: place.pose() },
  })

  report = Report { child: child.name, parent, is_fixed, time, placement: place.in_model() }
  expect line_for(refusal) == @cell.report(report)
}

// Returns the new sighting's number.
fn Run.owe_everyone(edit self, label: Str, frame: Frame, time: Int, place: Place) -> Int {
  @sighting_count += 1
  (number, deadline_ms) = (@sighting_count, @now_ms + hold_ms)
  for viewer in @viewers.keys() {
    @debts.push(Debt { viewer, number, label, frame, time, place, deadline_ms })
  }

  number
}

fn Run.see(edit self, frame: Frame, time: Int, place: Place) {
  number = @owe_everyone("part", frame, time, place)
  expect @broker.publish("part", frame.name, Sample { time, pose: place.pose() }, @now()) == number
}

fn Run.ride(edit self, trip: Trip) {
  sample = Sample { time: trip.time, pose: trip.place.pose() }
  reply = @broker.ride(trip.label.name, trip.carrier.name, trip.frame.name, sample, @now())
  if @last_trips.get(trip.label) is some(last) and trip.time < @trips[last].time {
    expect reply == :refused(:out_of_order)
    return
  }

  expect reply == :numbered(@owe_everyone(trip.label.name, trip.frame, trip.time, trip.place))
  @last_trips[trip.label] = @trips.size
  @trips.push(trip)
}

fn Run.ask(edit self, viewer: Frame, label: Label, time: Int) {
  reply = @broker.ask(@viewers.get(viewer) else return, label.name, time, @now())
  trip = @last_trips.get(label) else {
    expect reply == :refused(:no_part)
    return
  }

  if time < @trips[trip].time {
    expect reply == :refused(:too_early)
    return
  }

  @question_counts.increment(viewer)
  number = @question_counts[viewer]
  expect reply == :numbered(number)
  @inquiries.push(Inquiry { viewer, number, trip, time, deadline_ms: @now_ms + hold_ms })
}

fn Run.step(edit self, step: Step) {
  match step {
    :link(child, parent, is_fixed, time, place) =>
      @report(child, parent.name, is_fixed, time, place)
    :advance(child, ticks, place) => {
      last = @cell.reports.last_where(it => it.child == child.name) else return
      @report(child, last.parent, last.is_fixed, last.time + ticks, place)
    }
    :set_max_gap(child, span) => {
      refusal = @broker.set_max_gap(child.name, span)
      expect line_for(refusal) == @cell.set_span(child.name, span)
    }
    :unlink(child) => expect line_for(@broker.unlink(child.name)) == @cell.unlink(child.name)
    :see(frame, time, place) => @see(frame, time, place)
    :ride(label, carrier, frame, time, place) =>
      @ride(Trip { label, carrier, frame, time, place, deadline_ms: @now_ms + hold_ms })
    :forget(label) => {
      line = if @last_trips.swap_remove(label) is none { "error no_part\n" } else { "ok\n" }
      expect line_for(@broker.forget(label.name)) == line
    }
    :ask(viewer, label, time) => @ask(viewer, label, time)
    :wait(ticks) => {
      @now_ms += 5 * ticks
      @broker.expire(@now())
    }
    :subscribe(viewer) => {
      if @viewers.has(viewer) { return }
      @viewers[viewer] = @broker.subscribe(viewer.name) else panic("no room")
    }
    :leave(viewer) => {
      @broker.unsubscribe(@viewers.swap_remove(viewer) else return)
      @debts.retain(debt => debt.viewer != viewer)
      @inquiries.retain(inquiry => inquiry.viewer != viewer)
      @question_counts.swap_remove(viewer)
    }
  }
}

fn Run.notice(self, debt: Debt) -> Text? {
  @cell.notice(debt.frame.name, debt.viewer.name, debt.time)
}

fn Run.is_over(self, notice: Text?, deadline_ms: Int) -> Bool {
  reason = notice else return true
  reason.starts_with("too_old") or reason.starts_with("gap") or deadline_ms <= @now_ms
}

fn Run.is_due(self, debt: Debt) -> Bool { @is_over(@notice(debt), debt.deadline_ms) }

fn Place.corners(self) -> List<Point> { corners.map(corner => @in_model().outward(corner)) }

fn Run.carry(self, points: [Point], from: Frame, to: Frame, time: Int) -> List<Point> {
  points.map(point => @cell.carry(point, from.name, to.name, time))
}

fn check_pose(converted: Pose, expected: [Point]) {
  for i, corner in corners {
    [x, y, z] = expected[i]
    error = converted.transform_point(vec3(corner[0], corner[1], corner[2])) - vec3(x, y, z)
    expect error.length() < 1e-9
  }
}

fn Run.check_answer(self, debt: Debt, answer: Answer) {
  :converted(converted) = answer.outcome else {
    heading = "missing {debt.number} {debt.label} {debt.frame.name} {debt.time}"
    expect @notice(debt).map(it => "{heading} {it}\n") == protocol.answer_line(answer)
    return
  }

  check_pose(converted, @carry(debt.place.corners(), debt.frame, debt.viewer, debt.time))
}

fn Run.fate(self, trip: Trip) -> Fate {
  if trip.fate is not :waiting { return trip.fate }
  notice = @cell.notice(trip.frame.name, trip.carrier.name, trip.time)
  if not @is_over(notice, trip.deadline_ms) { return :waiting }
  if notice is some(reason) { return :unplaced(reason) }
  :placed(@carry(trip.place.corners(), trip.frame, trip.carrier, trip.time))
}

// Returns how `lost` should end, if the ride has a place.
fn Run.inquiry_notice(self, inquiry: Inquiry) -> Text? {
  @cell.notice(@trips[inquiry.trip].carrier.name, inquiry.viewer.name, inquiry.time)
}

fn Run.is_inquiry_due(self, inquiry: Inquiry) -> Bool {
  match @trips[inquiry.trip].fate {
    :waiting => false
    :unplaced(_) => true
    :placed(_) => @is_over(@inquiry_notice(inquiry), inquiry.deadline_ms)
  }
}

// When a question that's still waiting has to be looked at again.
fn Run.inquiry_deadline(self, inquiry: Inquiry) -> Int {
  trip = @trips[inquiry.trip]
  if trip.fate is :waiting { trip.deadline_ms } else { inquiry.deadline_ms }
}

fn Run.check_finding(self, inquiry: Inquiry, answer: Answer) {
  trip = @trips[inquiry.trip]
  heading = "{inquiry.number} {trip.label.name} {trip.carrier.name} {inquiry.time}"
  line = protocol.answer_line(answer)
  match (trip.fate, @inquiry_notice(inquiry)) {
    (:waiting, _) => panic("it isn't due")
    (:unplaced(reason), _) => expect line == "lost {heading} unplaced {reason}\n"
    (:placed(_), some(reason)) => expect line == "lost {heading} {reason}\n"
    (:placed(points), none) => {
      :converted(converted) = answer.outcome else panic("{line}")
      expect line.starts_with("found {heading} ")
      check_pose(converted, @carry(points, trip.carrier, inquiry.viewer, inquiry.time))
    }
  }
}

// Sightings come ahead of questions, and each kind is in the order of its numbers.
fn Id.rank(self) -> (Int, Int) {
  match self {
    :sighting(number) => (0, number)
    :question(number) => (1, number)
  }
}

// Each subscriber has to have just the answers that are due, and no others.
fn Run.check(edit self) {
  @trips = @trips.map(trip => Trip { ..trip, fate: @fate(trip) })
  for viewer, id in copy @viewers {
    answers = @broker.take_answers(id).answers.sorted_by(it => it.request.id().rank())
    due = @debts.filter(debt => debt.viewer == viewer and @is_due(debt))
    asked = @inquiries.filter(it => it.viewer == viewer and @is_inquiry_due(it))
    expect answers.map(it => it.request.id())
      == due.map(it => Id.sighting(it.number)) + asked.map(it => Id.question(it.number))
    for i, debt in due { @check_answer(debt, answers[i]) }

    for i, inquiry in asked { @check_finding(inquiry, answers[due.size + i]) }
  }

  @debts = @debts.filter(debt => not @is_due(debt))
  @inquiries = @inquiries.filter(inquiry => not @is_inquiry_due(inquiry))
  waiting = @last_trips.values().map(last => @trips[last]).filter(trip => trip.fate is :waiting)
  deadlines = @debts.map(it => it.deadline_ms)
    + waiting.map(it => it.deadline_ms)
    + @inquiries.map(it => @inquiry_deadline(it))
  expect @broker.next_deadline().map(it => (it - @start).ms()) == deadlines.min()
}

// By default, only a link that's given its own longest gap can have a gap.
fn run(steps: [Step], max_gap: Tick = 8) {
  var state = Run {
    broker: new(Duration.from_ms(hold_ms), max_gap * 1us),
    cell: Cell { max_gap },
    start: Clock.monotonic(),
  }

  for step in Frame.all.map(frame => Step.subscribe(frame)) + steps + [:wait(8)] {
    state.step(step)
    state.check()
  }

  expect state.debts.is_empty() and state.inquiries.is_empty()
}

test "the broker agrees with the model" (steps: List<Step>) { run(steps) }

test "the broker agrees with the model, whatever the longest gap" (
  max_gap: Tick,
  steps: List<Step>,
) {
  run(steps, max_gap)
}

// Random links seldom make a long path, so some tests start with two arms of two joints each.
const joints: [(Frame, Frame); 4] = [(:b, :a), (:c, :b), (:d, :a), (:e, :d)]

test "the broker agrees with the model in a linked cell" (places: [Place; 8], steps: List<Step>) {
  var setup = List<Step>()
  for i, (child, parent) in joints {
    setup.extend([:link(child, parent, false, 1, places[i]), :advance(child, 4, places[i + 4])])
  }

  run(setup + steps)
}

// Each sample here meets a sighting of every frame at every time, whether it's held or comes later.
test "gaps open in a linked cell as they do in the model" (
  max_gap: Tick,
  starts: [Tick; 4],
  samples: [(Frame, Tick); 8],
  place: Place,
) {
  var setup = List<Step>(), sightings = List<Step>()
  for i, (child, parent) in joints {
    setup.push(:link(child, parent, false, starts[i] / 2, place))
  }

  for frame in Frame.all {
    for time in 0..=8 { sightings.push(:see(frame, time, place)) }
  }

  advances = samples.map(((child, ticks)) => Step.advance(child, ticks, place))
  run(setup + sightings + advances + sightings, max_gap)
}

// Each change here meets rides, questions and sightings, whether they're waiting or come later.
test "links' own longest gaps change in a linked cell as they do in the model" (
  max_gap: Tick,
  first_steps: [Tick; 4],
  changes: [(Frame, Tick, Tick); 4],
  rides: [(Frame, Frame, Tick); 2],
  place: Place,
) {
  var steps = List<Step>(), requests = List<Step>()
  for i, (child, parent) in joints {
    steps.extend([:link(child, parent, false, 0, place), :advance(child, first_steps[i], place)])
  }

  for i, (carrier, frame, time) in rides {
    requests.push(:ride(Label.all[i], carrier, frame, time, place))
    for viewer in Frame.all {
      requests.extend([:ask(viewer, Label.all[i], time), :ask(viewer, Label.all[i], max(time, 4))])
    }
  }

  for frame in Frame.all {
    for time in 1..=7 by 2 { requests.push(:see(frame, time, place)) }
  }

  steps.extend(requests)
  for (child, span, ticks) in changes {
    steps.extend([:set_max_gap(child, span), :advance(child, ticks, place)])
  }

  run(steps + requests, max_gap)
}

// A round sends a ride, has every subscriber ask about it, and then lets the cell change.
data Round {
  label: Label,
  carrier: Frame,
  frame: Frame,
  time: Tick,
  place: Place,
  asked_time: Tick,
  advances: [(Frame, Tick, Place); 3],
  pause: Tick,
  other: Step,
}

// Random steps seldom ask about a ride while it waits, and then send what it waits for.
test "parts ride in a linked cell as they do in the model" (
  max_gap: Tick,
  places: [Place; 4],
  rounds: [Round; 4],
) {
  var steps = List<Step>()
  for i, (child, parent) in joints { steps.push(:link(child, parent, false, 0, places[i])) }

  for round in rounds {
    questions = Frame.all.map(it => Step.ask(it, round.label, max(round.time, round.asked_time)))
    steps.push(:ride(round.label, round.carrier, round.frame, round.time, round.place))
    steps.append(questions + [:wait(round.pause / 2), round.other] + questions)
    for (child, ticks, place) in round.advances { steps.push(:advance(child, ticks, place)) }
  }

  run(steps, max_gap)
  run(steps)
}

// Random steps seldom give both samples of a link a turn, and then look between them.
test "a link turns between any two hinges as the model's does" {
  first = Place { x: 1, y: 2, z: 3, hinge: each(Hinge.all), turn: 4 }
  second = Place { x: -2, y: 0, z: 1, hinge: each(Hinge.all), turn: each(-4, 1) }
  run([:link(:b, :a, false, 0, first), :advance(:b, 4, second), :see(:b, 1, first)])
}

fn Broker.move(edit self, child: Name, time: Int) {
  update = Update { child, parent: "floor", motion: :moving, sample: helpers.sample(time) }
  expect @add_sample(update) is none
}

fn Broker.take_lines(edit self, id: SubscriberId) -> Text {
  @take_answers(id).answers.map(protocol.answer_line).join("")
}

// The model keeps every sample, so it never meets this.
test "a held sighting gets its notice as soon as a link on its path forgets its time" {
  var broker = new(1s, 100ms)
  id = broker.subscribe("arm") else panic("no room")
  broker.move("arm", 0)
  for time in 0..4096 {
    broker.move("belt", time)
    broker.move("door", time)
  }

  expect broker.publish("part", "belt", helpers.sample(1), Clock.monotonic()) == 1
  broker.move("door", 4096)
  broker.move("door", 4097)
  broker.move("belt", 4096)
  expect broker.take_lines(id) == ""

  broker.move("belt", 4097)
  expect broker.take_lines(id) == "missing 1 part belt 1 too_old belt floor\n"
  expect broker.next_deadline() is none
}

test "a ride is unplaced as soon as a link on its path forgets its time" {
  var broker = new(1s, 100ms)
  now = Clock.monotonic()
  broker.move("arm", 0)
  for time in 0..4096 { broker.move("belt", time) }

  expect broker.ride("bolt", "belt", "arm", helpers.sample(1), now) == :numbered(1)
  id = broker.subscribe("belt") else panic("no room")
  expect broker.ask(id, "bolt", 9000, now) == :numbered(1)
  broker.move("belt", 4096)
  expect broker.take_lines(id) == ""

  broker.move("belt", 4097)
  expect broker.take_lines(id) == "lost 1 bolt belt 9000 unplaced too_old belt floor\n"
  expect broker.next_deadline() is none
}

test "questions count toward the unsent answers, and one too many cuts off its asker" {
  var broker = new(1s, 100ms)
  now = Clock.monotonic()
  expect broker.ride("bolt", "arm", "arm", helpers.sample(0), now) == :numbered(1)
  id = broker.subscribe("arm") else panic("no room")
  for number in 1..=10_000 { expect broker.ask(id, "bolt", 0, now) == :numbered(number) }

  expect broker.ask(id, "bolt", 0, now) is none
  batch = broker.take_answers(id)
  expect batch.is_last and batch.answers.size == 10_000
  expect broker.ask(id, "bolt", 0, now) is none
}
