// One subscriber, and the answers that it's owed.
import ./convert { Missing, Wait }
import ./history { Time }
import ./parts { Part }
import ./request { Answer, Id, Question, Request }
import ./sighting { Sighting }
import ./tree { Name, Tree }

const max_held = 512
const max_unsent = 10_000

// A sighting or a question that waits, and what it waits for.
pub data Held { request: Request, missing: Missing }

// A subscriber that isn't open is closed. It then takes no more requests, and holds none.
pub type Status =
  | open
  | cut_off  // It fell too far behind, so it has missed a sighting or a question.
  | leaving  // Its connection is ending for some other reason.

pub type Subscriber {
  pub readonly frame: Name,
  pub readonly held: List<Held> = [],
  pub readonly outbox: List<Answer> = [],
  pub readonly status: Status = :open,
  pub readonly asked: Int = 0,  // how many of its questions it has accepted
  // The numbers of the sightings that it has accepted, and the answers that were taken for sending.
  pub readonly accepted: ProofOnly<List<Int>> = proof_only([]),
  pub readonly taken: ProofOnly<List<Answer>> = proof_only([]),
}
  // Each accepted request is in just one place, and no other request is anywhere.
  claim every id: Id {
    accepted_count(@accepted, @asked, id)
      == held_count(@held, id) + answer_count(@outbox, id) + answer_count(@taken, id)
  }
  claim @asked >= 0
  claim if @is_closed() { @held.is_empty() }
  claim every held in @held { not held.is_settled() }
  claim @held.size <= max_held and @held.size + @outbox.size <= max_held + max_unsent

spec fn accepted_count(sightings: [Int], asked: Int, id: Id) -> Int {
  match id {
    :sighting(number) => sightings.count_of(number)
    :question(number) => if 1 <= number <= asked { 1 } else { 0 }
  }
}

pub spec fn held_count(held: [Held], id: Id) -> Int { held.count(it => it.request.id() == id) }

pub spec fn answer_count(answers: [Answer], id: Id) -> Int {
  answers.count(it => it.request.id() == id)
}

pub proof fn counts_once(subscriber: Subscriber, id: Id) {
  claim accepted_count(subscriber.accepted, subscriber.asked, id)
    == held_count(subscriber.held, id)
      + answer_count(subscriber.outbox, id)
      + answer_count(subscriber.taken, id)
}

pub spec fn Held.is_true(self, tree: Tree, viewer: Name) -> Bool { @notice().is_true(tree, viewer) }

pub spec fn Held.is_settled(self) -> Bool { is_final(@notice()) }

pub spec fn Subscriber.has_true_holds(self, tree: Tree) -> Bool {
  every held in @held { held.is_true(tree, @frame) }
}

pub spec fn Subscriber.holds_are_true_unless(
  self,
  tree: Tree,
  is_affected: fn(Wait) -> Bool,
) -> Bool {
  every held in @held { is_affected(held.wait(@frame)) or held.is_true(tree, @frame) }
}

// Each answer in the outbox was in the same place in `earlier`, or else is new and passes `test`.
pub spec fn only_adds(earlier: [Answer], outbox: [Answer], test: fn(Answer) -> Bool) -> Bool {
  every i in 0..outbox.size {
    if i < earlier.size { identical(outbox[i], earlier[i]) } else { test(outbox[i]) }
  }
}

// Whether waiting for more samples would be of no use.
spec fn is_final(answer: Answer) -> Bool {
  answer.outcome is :converted(_) | :missing(:no_sample(_, _, :too_old | :gap, _))
    or (answer.request is :question(question) and question.progress is :unplaced(_))
}

spec fn is_among(request: Request, held: [Held]) -> Bool {
  any one in held { identical(one.request, request) }
}

spec fn follows_one_of(request: Request, held: [Held], tree: Tree) -> Bool {
  any one in held { request.follows(one.request, tree) }
}

// It has the same requests as it had `earlier`. Those that were held still are, unless their
// outcome is final or `is_over` picks them.
pub spec fn Subscriber.carries_on(
  self,
  earlier: Subscriber,
  tree: Tree,
  is_over: fn(Request) -> Bool,
) -> Bool {
  @frame == earlier.frame
    and @accepted == earlier.accepted
    and @asked == earlier.asked
    and @status == earlier.status
    and (every held in @held { follows_one_of(held.request, earlier.held, tree) })
    and only_adds(earlier.outbox, @outbox, answer => {
      follows_one_of(answer.request, earlier.held, tree)
        and (is_final(answer) or is_over(answer.request))
    })
}

// Only a subscriber that's too far behind is cut off, in place of taking the sighting.
pub spec fn Subscriber.was_offered(self, earlier: Subscriber, sighting: Frozen<Sighting>) -> Bool {
  if earlier.is_behind() { return @was_closed(earlier, :cut_off) }
  @asked == earlier.asked
    and @has_added(earlier, true, request => identical(request, :sighting(sighting)))
}

pub spec fn Subscriber.was_asked(
  self,
  earlier: Subscriber,
  question: Question,
  tree: Tree,
  can_wait: Bool,
) -> Bool {
  @asked == question.number
    and @accepted == earlier.accepted
    and @has_added(
      earlier,
      can_wait,
      request => request.follows(:question(Frozen.of(question)), tree),
    )
}

pub spec fn Subscriber.is_behind(self) -> Bool { @is_closed() or @outbox.size >= max_unsent }

// It has one more request, which passes `test`. That's held, unless its outcome is final, there's
// no room or it can't wait.
pub spec fn Subscriber.has_added(
  self,
  earlier: Subscriber,
  can_wait: Bool,
  test: fn(Request) -> Bool,
) -> Bool {
  is_held = @held.last() is some(last)
    and test(last.request)
    and identical(@held, earlier.held + [last])
    and identical(@outbox, earlier.outbox)
    and can_wait
  is_answered = @outbox.last() is some(last)
    and test(last.request)
    and identical(@outbox, earlier.outbox + [last])
    and identical(@held, earlier.held)
    and (is_final(last) or earlier.held.size == max_held or not can_wait)
  @frame == earlier.frame and not @is_closed() and (is_held or is_answered)
}

// One that was closed already keeps its first reason.
pub spec fn Subscriber.was_closed(self, earlier: Subscriber, reason: Status) -> Bool {
  @status == (if earlier.is_closed() { earlier.status } else { reason })
    and @frame == earlier.frame
    and @accepted == earlier.accepted
    and @asked == earlier.asked
    and only_adds(earlier.outbox, @outbox, answer => is_among(answer.request, earlier.held))
}

pub fn Subscriber.new(frame: Name) -> Subscriber { Subscriber { frame } }

pub fn Subscriber.is_closed(self) -> Bool { @status is not :open }

// Takes a new sighting, unless the subscriber is closed or too far behind.
pub fn Subscriber.offer(edit self, tree: Tree, sighting: Frozen<Sighting>) {
  claim @accepted == if @is_closed() { old @accepted } else { old @accepted + [sighting.number] }
  claim @was_offered(old self, sighting)
  claim if (old self).has_true_holds(tree) { @has_true_holds(tree) }
  claim if (old self).has_true_holds(tree) {
    only_adds(old @outbox, @outbox, answer => answer.is_true(tree, @frame))
  }

  if not @keeps_up() { return }

  // Even with a hold of zero, a sighting is held until the broker next checks, and so may catch a
  // sample that's right behind it. NOTES.md rules that out for a question, so `ask` has to be told.
  answer = Request.sighting(sighting).answer(tree, @frame)
  answer_or_hold(edit @outbox, edit @held, answer, can_wait: true)
  @accepted = proof_only(@accepted + [sighting.number])
}

// Takes a question about the part, and returns its number. Returns none if the numbers have run
// out, or if the subscriber is closed or too far behind. `can_wait` is false if the hold is zero.
pub fn Subscriber.ask(
  edit self,
  tree: Tree,
  part: Part,
  time: Time,
  deadline: MonotonicTime,
  can_wait: Bool,
) -> Int? {
  claim if (old self).is_behind() {
    result is none and @was_closed(old self, :cut_off)
  } else if old @asked == Int.max_value() {
    result is none and identical(self, old self)
  } else {
    result is some(number)
      and number == old @asked + 1
      and @was_asked(old self, Question(number, time, deadline, part), tree, can_wait)
  }

  claim if (old self).has_true_holds(tree) { @has_true_holds(tree) }
  claim if (old self).has_true_holds(tree) {
    only_adds(old @outbox, @outbox, answer => answer.is_true(tree, @frame))
  }

  if not @keeps_up() { return none }
  @asked = try @asked.checked_add(1)
  question = Frozen.of(Question(@asked, time, deadline, part))
  answer = Request.question(question).answer(tree, @frame)
  answer_or_hold(edit @outbox, edit @held, answer, can_wait)
  @asked
}

// Returns whether it can take another request. One that's too far behind is cut off instead, so
// that what it does get has no holes.
fn Subscriber.keeps_up(edit self) -> Bool {
  if @outbox.size >= max_unsent { @close(:cut_off) }
  @status is :open
}

pub fn Held.wait(self, viewer: Name) -> Wait { @request.wait(viewer, @missing) }

pub fn Subscriber.any_wait(self, test: fn(Wait) -> Bool) -> Bool {
  @held.any(held => test(held.wait(@frame)))
}

pub spec fn Held.moved_on(self, viewer: Name, next: fn(Wait) -> Missing?) -> Held {
  Held { request: @request, missing: next(@wait(viewer)) else @missing }
}

// Nothing has changed but what its holds wait for.
pub spec fn Subscriber.has_same_requests(self, earlier: Subscriber) -> Bool {
  identical(self, Subscriber { ..earlier, held: @held })
    and @held.size == earlier.held.size
    and every i, held in @held { identical(held.request, earlier.held[i].request) }
}

// Has each held request wait for what `next` gives it, if that's anything.
pub fn Subscriber.move_on(edit self, next: fn(Wait) -> Missing?) {
  proved require every wait: Wait {
    if next(wait) is some(missing) { missing.may_arrive() }
  }

  claim @has_same_requests(old self)
  claim every i, earlier in old @held { identical(@held[i], earlier.moved_on(@frame, next)) }

  for edit held in @held {
    if next(held.wait(@frame)) is some(missing) { held.missing = missing }
  }
}

// Its new answers are true. So are its holds, unless `is_affected` passed over one that wasn't.
pub spec fn Subscriber.was_retried(
  self,
  earlier: Subscriber,
  tree: Tree,
  is_affected: fn(Wait) -> Bool,
) -> Bool {
  @carries_on(earlier, tree, _ => false)
    and earlier.outbox.size <= @outbox.size
    and only_adds(earlier.outbox, @outbox, answer => answer.is_true(tree, @frame))
    and if earlier.holds_are_true_unless(tree, is_affected) { @has_true_holds(tree) }
}

// Tries again to answer each held request that `is_affected` picks.
pub fn Subscriber.retry(edit self, tree: Tree, is_affected: fn(Wait) -> Bool) {
  claim @was_retried(old self, tree, is_affected)

  if not @any_wait(is_affected) { return }
  waiting = replace(edit @held, [])
  for i, held in waiting {
    invariant is_split(@held, @outbox, waiting[..i], old @outbox)

    if is_affected(held.wait(@frame)) {
      answer_or_hold(edit @outbox, edit @held, held.request.answer(tree, @frame), can_wait: true)
    } else {
      @held.push(held)
    }
  }
}

// Each request of `reviewed` is either held again, or has one answer after those in `earlier`.
spec fn is_split(held: [Held], outbox: [Answer], reviewed: [Held], earlier: [Answer]) -> Bool {
  held.size <= reviewed.size
    and held.size + outbox.size == reviewed.size + earlier.size
    and every id: Id {
      held_count(held, id) + answer_count(outbox, id)
        == held_count(reviewed, id) + answer_count(earlier, id)
    }
}

// Gives the answer, or holds its request if a later sample may still complete its path.
fn answer_or_hold(
  edit outbox: List<Answer>,
  edit held: List<Held>,
  take answer: Answer,
  can_wait: Bool,
) {
  if can_wait
      and answer.may_wait()
      and answer.outcome is :missing(missing)
      and held.size < max_held {
    held.push(Held { request: answer.request, missing })
  } else {
    outbox.push(answer)
  }
}

// Answers each held request that `is_over` picks with a notice.
pub fn Subscriber.give_up(edit self, is_over: fn(Held) -> Bool) {
  claim only_adds(old @outbox, @outbox, answer => {
    any held in old @held { is_over(held) and identical(answer, held.notice()) }
  })

  claim every held in @held { not is_over(held) }
  claim every held in @held {
    any earlier in old @held { identical(held, earlier) }
  }

  claim @accepted == old @accepted and @asked == old @asked
  claim @status == old @status and @frame == old @frame

  waiting = replace(edit @held, [])
  for i, held in waiting {
    invariant is_split(@held, @outbox, waiting[..i], old @outbox)

    if is_over(held) { @outbox.push(held.notice()) } else { @held.push(held) }
  }
}

pub fn Subscriber.close(edit self, reason: Status) {
  @give_up(_ => true)
  if @status is :open { @status = reason }
}

fn Held.notice(self) -> Answer { Answer { request: @request, outcome: :missing(@missing) } }

pub fn Subscriber.next_deadline(self) -> MonotonicTime? {
  @held.map(held => held.request.deadline()).min()
}

// Answers to be sent. If `is_last` is set, no more will follow.
pub data Batch { answers: List<Answer>, is_last: Bool }

pub fn Subscriber.take_answers(edit self) -> Batch {
  claim identical(result.answers, old @outbox) and identical(@taken, old @taken + result.answers)

  // By the last batch, each accepted request has had its answer.
  claim if result.is_last {
    every id: Id {
      answer_count(@taken, id) == accepted_count(@accepted, @asked, id)
    }
  }

  @taken = proof_only(@taken + @outbox)
  Batch { answers: replace(edit @outbox, []), is_last: @is_closed() }
}
