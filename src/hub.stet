// The state that all connections share.
//
// It's edited in place, so a panic in one of these methods would end the whole process. The line
// below has that proved impossible, for the methods and all that they call.
must not panic

part proofs/max_gaps

import tasks
import ./change { Change, Impact, only_affected_waits_matter }
import ./convert { Wait, hides_no_gap, is_gap_on_path, notice_survives_max_gap }
import ./history { Sample, Span, Time }
import ./parts { Part, Parts, Ride }
import ./reply { Refusal, Reply }
import ./request { Answer, Id, Question, Request }
import ./sighting { Sighting }
import ./subscriber { Batch, Held, Subscriber, answer_count, counts_once, held_count, only_adds }
import ./tree { Name, Tree, Update, differs_only_at, has_new_max_gap, has_taken }

// One sample may release all that's held while all clients wait. That work grows with this limit
// and those on holds, parts and links, so run test/load.py before raising any of them.
const max_subscribers = 32

const answers_added = tasks.Notify.new()
const subscriber_cut_off = tasks.Notify.new()
const deadline_added = tasks.Notify.new()

pub shared port Hub = Broker {
  add_sample,
  set_max_gap,
  unlink,
  publish,
  ride,
  forget,
  ask,
  expire,
  next_deadline,
  subscribe,
  close,
  unsubscribe,
  has_answers,
  is_cut_off,
  take_answers,
}

// A subscriber's id is used again once it has left.
pub type SubscriberId = Int where 0 <= it < max_subscribers

type Subscribers = Map<SubscriberId, Subscriber>

pub type Broker {
  hold: Duration,
  tree: Tree,
  parts: Parts = Parts(),
  subscribers: Subscribers = Map(),
  last_number: Int = 0,
}
  // A subscriber accepts an unbroken run of sightings, which reaches the latest unless it's closed.
  claim every _, subscriber in @subscribers { is_up_to_date(subscriber, @last_number) }
  // Whatever waits can't be converted yet, and what it waits for is what's missing now.
  claim @parts.has_true_waits(@tree)
  claim every _, subscriber in @subscribers { subscriber.has_true_holds(@tree) }
  // Each answer is true of the links as they stand when it's put in the outbox.
  claim every method {
    every id, subscriber in @subscribers {
      only_adds(
        (old self).outbox_of(id),
        subscriber.outbox,
        answer => answer.is_true(@tree, subscriber.frame),
      )
    }
  }
  // The public methods that are left out here say which holds and subscriptions they end.
  claim every method except [publish, offer_to_all, ride, ask, expire, close, unsubscribe] {
    @keeps_subscribers(old self, _ => false)
  }
  claim every method except [add_sample, set_max_gap, unlink] { identical(@tree, old @tree) }
  // A part's place is worked out once, from the links as they then stand, and never changes.
  claim every method except [ride, forget, expire] {
    @parts.matches(old @parts, (part, earlier) => part.follows(earlier, @tree))
  }
  claim every method {
    @hold == old @hold and @tree.default_max_gap == old @tree.default_max_gap
  }
  // An answer stays in the outbox until it's taken for sending, or its subscriber leaves.
  claim every method except [take_answers, unsubscribe] {
    every id, earlier in old @subscribers { earlier.outbox.size <= @outbox_of(id).size }
  }

spec fn Broker.keeps_subscribers(self, before: Broker, is_over: fn(Request) -> Bool) -> Bool {
  every id, earlier in before.subscribers {
    @subscribers.has(id) and @subscribers[id].carries_on(earlier, @tree, is_over)
  }
}

// The same subscribers are there, and each passes `test` with its earlier self.
spec fn each_matches(
  now: Subscribers,
  before: Subscribers,
  test: fn(Subscriber, Subscriber) -> Bool,
) -> Bool {
  every id: SubscriberId {
    if before.has(id) { now.has(id) and test(now[id], before[id]) } else { not now.has(id) }
  }
}

spec fn Broker.outbox_of(self, id: SubscriberId) -> [Answer] {
  if @subscribers.get(id) is some(subscriber) { subscriber.outbox } else { [] }
}

spec fn is_up_to_date(subscriber: Subscriber, last_number: Int) -> Bool {
  accepted = subscriber.accepted
  (every i in 0..accepted.size { accepted[i] == accepted[0] + i })
    and (subscriber.is_closed() or accepted.is_empty() or accepted.last() == last_number)
}

// Each sighting that a subscriber accepted is held or answered exactly once, and no other is.
pub proof fn owes_one_answer(broker: Broker, id: SubscriberId, number: Int) {
  require broker.subscribers.has(id)

  spec owed = broker.subscribers[id]
  claim held_count(owed.held, :sighting(number))
      + answer_count(owed.outbox, :sighting(number))
      + answer_count(owed.taken, :sighting(number))
    == if owed.accepted.has(number) { 1 } else { 0 }

  counts_once(owed, :sighting(number))
}

// So is each question that it accepted. It holds and answers no other, whoever else has asked.
pub proof fn owes_one_answer_to_a_question(broker: Broker, id: SubscriberId, number: Int) {
  require broker.subscribers.has(id)

  spec owed = broker.subscribers[id]
  claim held_count(owed.held, :question(number))
      + answer_count(owed.outbox, :question(number))
      + answer_count(owed.taken, :question(number))
    == if 1 <= number <= owed.asked { 1 } else { 0 }
}

// No sighting stays held once a link on its path has a gap at its time.
pub proof fn holds_nothing_in_a_gap(broker: Broker, id: SubscriberId, child: Name) {
  require broker.subscribers.has(id)

  spec viewer = broker.subscribers[id].frame
  claim every held in broker.subscribers[id].held {
    if held.request is :sighting(sighting) {
      not is_gap_on_path(broker.tree, sighting.frame, viewer, sighting.sample.time, child)
    }
  } by {
    if held.request is :sighting(sighting) {
      hides_no_gap(broker.tree, sighting.sample, sighting.frame, viewer, held.missing)
    }
  }
}

// Takes the lengths of time that --hold and --max-gap gave.
pub fn new(hold: Duration, gap_option: Duration) -> Broker {
  require gap_option >= 0s
  claim result.hold == hold and result.tree.default_max_gap == gap_option.micros()

  Broker { hold, tree: Tree(gap_option.micros()) }
}

// This is woken when the subscriber has something to be sent.
pub fn wake_key(id: SubscriberId) -> tasks.Notify { answers_added.derive(id) }

// This is woken when the subscriber is cut off.
pub fn cut_off_key(id: SubscriberId) -> tasks.Notify { subscriber_cut_off.derive(id) }

fn wake(id: SubscriberId, subscriber: Subscriber) {
  if not subscriber.outbox.is_empty() { wake_key(id).wake_all() }
  if subscriber.status is :cut_off { cut_off_key(id).wake_all() }
}

// Tests all that waits: the rides, and each subscriber's sightings and questions.
fn any_wait(parts: Parts, subscribers: Subscribers, test: fn(Wait) -> Bool) -> Bool {
  parts.any_wait(test) or subscribers.any((_, subscriber) => subscriber.any_wait(test))
}

// Tries again each wait that `is_affected` picks, and wakes the subscribers that have answers.
fn retry_waits(
  tree: Tree,
  edit parts: Parts,
  edit subscribers: Subscribers,
  is_affected: fn(Wait) -> Bool,
) {
  claim parts.matches(old parts, (part, earlier) => part.follows(earlier, tree))
  claim if (old parts).waits_are_true_unless(tree, is_affected) { parts.has_true_waits(tree) }
  claim each_matches(
    subscribers,
    old subscribers,
    (it, earlier) => it.was_retried(earlier, tree, is_affected),
  )

  parts.retry(tree, is_affected)
  for id, edit subscriber in subscribers {
    subscriber.retry(tree, is_affected)
    wake(id, subscriber)
  }
}

// Adds a link's sample, and releases whatever was waiting for it, or is now too old for that link
// or in a gap of it.
pub fn Broker.add_sample(edit self, update: Update) -> Refusal? {
  claim (result is none) == (old @tree).accepts(update)
  claim if result is none { has_taken(old @tree, update, @tree) } else { identical(self, old self) }

  old_start = @tree.oldest_time(update.child)
  gap_start = @tree.gap_start(update)
  if @tree.add_sample(update) is some(refusal) { return refusal }
  change = Change { update, old_start, start: @tree.oldest_time(update.child), gap_start }
  proof only_affected_waits_matter(old @tree, change, @tree)
  if not any_wait(@parts, @subscribers, wait => change.may_affect(wait)) { return none }

  spoils_a_wait = any_wait(@parts, @subscribers, wait => change.spoils(wait.time))
  impact = Impact(change, @tree, spoils_a_wait)
  impact.move_parts_on(proof_only(old @tree), @tree, edit @parts)
  for _, edit subscriber in @subscribers {
    impact.move_holds_on(proof_only(old @tree), @tree, edit subscriber)
  }

  prove each_matches(@subscribers, old @subscribers, (it, earlier) => {
    it.has_same_requests(earlier) and it.holds_are_true_unless(@tree, wait => impact.affects(wait))
  })

  retry_waits(@tree, edit @parts, edit @subscribers, wait => impact.affects(wait))
  prove each_matches(@subscribers, old @subscribers, (it, earlier) => {
    it.carries_on(earlier, @tree, _ => false)
  })

  none
}

// Gives a moving link its own longest gap, and releases whatever is now in a gap of it.
pub fn Broker.set_max_gap(edit self, child: Name, max_gap: Span) -> Refusal? {
  claim result == (old @tree).max_gap_refusal(child)
  claim if result is none {
    has_new_max_gap(old @tree, child, max_gap, @tree)
  } else {
    identical(self, old self)
  }

  // Nothing waits on a gap, so closing one releases nothing.
  is_shorter = @tree.links.get(child) is some(link) and max_gap < link.history.max_gap
  if @tree.set_max_gap(child, max_gap) is some(refusal) { return refusal }
  proof only_new_gaps_matter(old @tree, child, max_gap, @tree)
  if not is_shorter { return none }

  history = @tree.links[child].history
  prove every _, subscriber in @subscribers {
    subscriber.holds_are_true_unless(@tree, wait => history.lack_at(wait.time) == :gap)
  }

  retry_waits(@tree, edit @parts, edit @subscribers, wait => history.lack_at(wait.time) == :gap)
  none
}

pub fn Broker.unlink(edit self, child: Name) -> Refusal? {
  claim if (old @tree).links.has(child) { result is none } else { result == :no_link }
  claim not @tree.links.has(child) and differs_only_at(old @tree, @tree, child)

  if @tree.unlink(child) is some(refusal) { return refusal }

  // Whatever waits may now be missing another link than it was, and its notice must say so.
  retry_waits(@tree, edit @parts, edit @subscribers, _ => true)
  none
}

// Offers a sighting to every subscriber, and returns its number, or none if the numbers have run
// out.
pub fn Broker.publish(
  edit self,
  label: Name,
  frame: Name,
  sample: Sample,
  now: MonotonicTime,
) -> Int? {
  // Every subscriber accepts the sighting, unless it's closed.
  claim if result is some(number) {
    every _, subscriber in @subscribers {
      subscriber.is_closed() or subscriber.accepted.last() == number
    }
  }

  // It's the sighting as it was published, and it may be held for the whole hold.
  claim if result is some(number) {
    published = Frozen.of(Sighting { number, label, frame, sample, deadline: now + @hold })
    every id, earlier in old @subscribers {
      @subscribers.has(id) and @subscribers[id].was_offered(earlier, published)
    }
  } else {
    @last_number == Int.max_value() and identical(self, old self)
  }

  claim if result is some(number) { number == @last_number and number == old @last_number + 1 }

  @offer_to_all(label, frame, sample, now)?.number
}

// Does the work of `publish`, and returns the whole sighting, which a ride needs. Returning that
// through the port would make every `see` slower.
fn Broker.offer_to_all(
  edit self,
  label: Name,
  frame: Name,
  sample: Sample,
  now: MonotonicTime,
) -> Frozen<Sighting>? {
  @last_number = try @last_number.checked_add(1)
  sighting =
    Frozen.of(Sighting { number: @last_number, label, frame, sample, deadline: now + @hold })
  for id, edit subscriber in @subscribers {
    subscriber.offer(@tree, sighting)
    wake(id, subscriber)
  }

  deadline_added.wake_all()
  sighting
}

// Publishes a sighting, and puts the part that it saw on the carrier.
pub fn Broker.ride(
  edit self,
  label: Name,
  carrier: Name,
  frame: Name,
  sample: Sample,
  now: MonotonicTime,
) -> Reply {
  claim if (old @parts).by_label.get(label) is some(last) and sample.time < last.time() {
    result == :refused(:out_of_order)
  } else {
    result is :numbered(_)
      or (result == :refused(:out_of_numbers) and @last_number == Int.max_value())
  }

  claim if result is :refused(_) { identical(self, old self) }

  // The subscribers are offered its sighting, just as if that had been published alone.
  claim if result is :numbered(number) {
    published = Frozen.of(Sighting { number, label, frame, sample, deadline: now + @hold })
    number == old @last_number + 1 and every id, earlier in old @subscribers {
      @subscribers.has(id) and @subscribers[id].was_offered(earlier, published)
    }
  }

  // The part has this ride, whether or not that can be placed.
  claim if result is :numbered(number) {
    sighting = Sighting { number, label, frame, sample, deadline: now + @hold }
    @parts.made_room_for(old @parts, label)
      and @parts.by_label.get(label) is some(part)
      and identical(part.ride.value, Ride { sighting, carrier })
      and part.is_true(@tree)
      and part.place.waits_if(@hold > 0s)
  }

  if @parts.by_label.get(label) is some(last) and sample.time < last.time() {
    return :refused(:out_of_order)
  }

  sighting = @offer_to_all(label, frame, sample, now) else return :refused(:out_of_numbers)
  ride = Frozen.of(Ride { sighting: sighting.value, carrier })
  @parts.put(Part(ride, @tree, can_wait: @hold > 0s))
  :numbered(sighting.number)
}

pub fn Broker.forget(edit self, label: Name) -> Refusal? {
  claim if (old @parts).by_label.has(label) { result is none } else { result == :no_part }
  claim @parts.lost_only(old @parts, label)

  if @parts.forget(label) { none } else { :no_part }
}

// Takes a subscriber's question about where a part is at some time. Returns none if the subscriber
// is cut off, since an `ok` would promise an answer that can't be queued.
pub fn Broker.ask(
  edit self,
  id: SubscriberId,
  label: Name,
  time: Time,
  now: MonotonicTime,
) -> Reply? {
  claim @leaves_others(old self, id)
  claim match ((old @subscribers).get(id), @parts.by_label.get(label)) {
    (none, _) => result == :refused(:not_subscribed) and identical(self, old self)
    (_, none) => result == :refused(:no_part) and identical(self, old self)
    (_, some(part)) if time < part.time() =>
      result == :refused(:too_early) and identical(self, old self)
    (some(earlier), _) if earlier.is_behind() =>
      result is none and @subscribers.has(id) and @subscribers[id].was_closed(earlier, :cut_off)
    (some(earlier), _) if earlier.asked == Int.max_value() =>
      result == :refused(:out_of_numbers) and identical(@subscribers.get(id), earlier)
    (some(earlier), some(part)) => result is some(:numbered(number))
      and number == earlier.asked + 1
      and @subscribers.has(id)
      and @subscribers[id].was_asked(
        earlier,
        Question(number, time, now + @hold, part),
        @tree,
        @hold > 0s,
      )
  }

  edit subscriber = @subscribers.get(id) else return :refused(:not_subscribed)
  part = @parts.by_label.get(label) else return :refused(:no_part)
  if time < part.time() { return :refused(:too_early) }
  number = subscriber.ask(@tree, part, time, now + @hold, can_wait: @hold > 0s) else {
    return if subscriber.is_closed() { none } else { :refused(:out_of_numbers) }
  }

  wake(id, subscriber)
  deadline_added.wake_all()
  :numbered(number)
}

// Gives up on everything whose hold is over.
pub fn Broker.expire(edit self, now: MonotonicTime) {
  claim every _, subscriber in @subscribers {
    every held in subscriber.held { now < held.request.deadline() }
  }

  claim @keeps_subscribers(old self, request => request.deadline() <= now)
  claim @parts.matches(old @parts, (part, earlier) => identical(part, earlier.expired(now)))
  claim every _, part in @parts.by_label {
    if part.is_waiting() { now < part.ride.sighting.deadline }
  }

  @parts.expire(now)
  for id, edit subscriber in @subscribers {
    subscriber.give_up(held => held.request.deadline() <= now)
    wake(id, subscriber)
  }
}

pub fn Broker.next_deadline(self) -> MonotonicTime? {
  claim every _, subscriber in @subscribers {
    every held in subscriber.held { result is some(next) and next <= held.request.deadline() }
  }

  claim every _, part in @parts.by_label {
    if part.is_waiting() { result is some(next) and next <= part.ride.sighting.deadline }
  }

  var deadlines = @subscribers.filter_map((_, subscriber) => subscriber.next_deadline())
  if @parts.next_deadline() is some(deadline) { deadlines.push(deadline) }
  deadlines.min()
}

// Returns none if there's no room for another subscriber.
pub fn Broker.subscribe(edit self, frame: Name) -> SubscriberId? {
  claim if result is some(id) {
    not (old @subscribers).has(id)
      and @subscribers.get(id)?.frame == frame
      and not @subscribers[id].is_closed()
  } else {
    every id in 0..max_subscribers { @subscribers.has(id) }
  }

  for id in 0..max_subscribers {
    if @subscribers.has(id) { continue }
    @subscribers[id] = Subscriber(frame)
    return id
  }

  none
}

// Stops the sightings of a subscriber that's leaving. All that it's still owed will be in its next
// batch. Returns true if it had already been cut off.
pub fn Broker.close(edit self, id: SubscriberId) -> Bool {
  claim result == ((old @subscribers).get(id)?.status == :cut_off)
  claim @leaves_others(old self, id)
  claim if (old @subscribers).has(id) {
    @subscribers.has(id) and @subscribers[id].was_closed((old @subscribers)[id], :leaving)
  }

  edit subscriber = @subscribers.get(id) else return false
  subscriber.close(:leaving)
  subscriber.status is :cut_off
}

pub fn Broker.unsubscribe(edit self, id: SubscriberId) {
  claim not @subscribers.has(id) and @leaves_others(old self, id)

  @subscribers.swap_remove(id)
}

spec fn Broker.leaves_others(self, before: Broker, id: SubscriberId) -> Bool {
  every other: SubscriberId {
    other == id or identical(@subscribers.get(other), before.subscribers.get(other))
  }
}

pub fn Broker.has_answers(self, id: SubscriberId) -> Bool {
  @subscribers.get(id) is some(subscriber) and not subscriber.outbox.is_empty()
}

pub fn Broker.is_cut_off(self, id: SubscriberId) -> Bool {
  @subscribers.get(id)?.status == :cut_off
}

pub fn Broker.take_answers(edit self, id: SubscriberId) -> Batch {
  claim identical(result.answers[..], (old self).outbox_of(id)) and @leaves_others(old self, id)

  // No answer is taken twice, and the batch is the last just when no more can follow.
  claim @outbox_of(id).is_empty()
  claim result.is_last == (not @subscribers.has(id) or @subscribers[id].is_closed())

  edit subscriber = @subscribers.get(id) else return Batch { answers: [], is_last: true }
  subscriber.take_answers()
}

// Runs until it's canceled. Whatever starts to wait while this sleeps has no earlier deadline: it
// has a whole hold, or it shares that of a ride that was already waiting.
pub fn expire_holds() {
  while deadline_added.wait_for_item(() => Hub.next_deadline()) is :ok(deadline) {
    if tasks.sleep(deadline - Clock.monotonic()) is not :woke { return }
    Hub.expire(Clock.monotonic())
  }
}
