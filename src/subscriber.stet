// One subscriber, and the answers that it's owed.
import ./convert { Missing, Outcome }
import ./sighting { Sighting }
import ./tree { Name, Tree }

const max_held = 512
const max_unsent = 10_000

pub data Answer { sighting: Frozen<Sighting>, outcome: Outcome }

// A sighting that waits, and what it waits for.
pub data Held { sighting: Frozen<Sighting>, missing: Missing }

pub type Subscriber {
  pub readonly frame: Name,
  pub readonly held: List<Held> = [],
  pub readonly outbox: List<Answer> = [],
  pub readonly is_closed: Bool = false,  // It takes no more sightings, and holds none.
  // The numbers of the sightings that it has accepted, and the answers that were taken for sending.
  pub readonly accepted: ProofOnly<List<Int>> = proof_only([]),
  pub readonly taken: ProofOnly<List<Answer>> = proof_only([]),
}
  // Each accepted sighting is in just one place, and no other sighting is anywhere.
  claim every number: Int {
    @accepted.count_of(number)
      == held_count(@held, number) + answer_count(@outbox, number) + answer_count(@taken, number)
  }
  claim if @is_closed { @held.is_empty() }
  claim every held in @held { not is_final(:missing(held.missing)) }
  claim @held.size <= max_held and @held.size + @outbox.size <= max_held + max_unsent

pub spec fn held_count(held: [Held], number: Int) -> Int {
  held.count(it => it.sighting.number == number)
}

pub spec fn answer_count(answers: [Answer], number: Int) -> Int {
  answers.count(it => it.sighting.number == number)
}

pub spec fn Held.is_true(self, tree: Tree, viewer: Name) -> Bool {
  @sighting.has_outcome(tree, viewer, :missing(@missing))
}

pub spec fn Subscriber.has_true_holds(self, tree: Tree) -> Bool {
  every held in @held { held.is_true(tree, @frame) }
}

pub spec fn Answer.is_true(self, tree: Tree, viewer: Name) -> Bool {
  @sighting.has_outcome(tree, viewer, @outcome)
}

// Each answer in the outbox was in the same place in `earlier`, or else is new and passes `test`.
pub spec fn only_adds(earlier: [Answer], outbox: [Answer], test: fn(Answer) -> Bool) -> Bool {
  every i in 0..outbox.size {
    if i < earlier.size { identical(outbox[i], earlier[i]) } else { test(outbox[i]) }
  }
}

// Whether waiting for more samples would be of no use.
spec fn is_final(outcome: Outcome) -> Bool {
  outcome is :converted(_) | :missing(:no_sample(_, _, :too_old | :gap))
}

spec fn is_among(sighting: Frozen<Sighting>, held: [Held]) -> Bool {
  any one in held { identical(one.sighting, sighting) }
}

// It has the same sightings as it had `earlier`. Those that were held still are, unless their
// outcome is final or `is_over` picks them.
pub spec fn Subscriber.carries_on(
  self,
  earlier: Subscriber,
  is_over: fn(Sighting) -> Bool,
) -> Bool {
  @frame == earlier.frame
    and @accepted == earlier.accepted
    and @is_closed == earlier.is_closed
    and (every held in @held { is_among(held.sighting, earlier.held) })
    and only_adds(earlier.outbox, @outbox, answer => {
      is_among(answer.sighting, earlier.held)
        and (is_final(answer.outcome) or is_over(answer.sighting))
    })
}

// The sighting is held, unless its outcome is final or there's no room. Only a subscriber that's
// too far behind is closed instead.
pub spec fn Subscriber.was_offered(self, earlier: Subscriber, sighting: Frozen<Sighting>) -> Bool {
  if earlier.is_closed or earlier.outbox.size >= max_unsent { return @was_closed(earlier) }

  is_held = @held.last() is some(last)
    and identical(@held, earlier.held + [Held { sighting, missing: last.missing }])
    and identical(@outbox, earlier.outbox)
  is_answered = @outbox.last() is some(last)
    and identical(@outbox, earlier.outbox + [Answer { sighting, outcome: last.outcome }])
    and identical(@held, earlier.held)
    and (is_final(last.outcome) or earlier.held.size == max_held)
  @frame == earlier.frame and not @is_closed and (is_held or is_answered)
}

pub spec fn Subscriber.was_closed(self, earlier: Subscriber) -> Bool {
  @is_closed
    and @frame == earlier.frame
    and @accepted == earlier.accepted
    and only_adds(earlier.outbox, @outbox, answer => is_among(answer.sighting, earlier.held))
}

pub fn Subscriber.new(frame: Name) -> Subscriber { Subscriber { frame } }

// Takes a new sighting. A subscriber that's too far behind is closed instead, so that what it does
// get has no holes.
pub fn Subscriber.offer(edit self, tree: Tree, sighting: Frozen<Sighting>) {
  claim @is_closed == (old @is_closed or old @outbox.size >= max_unsent)
  claim @accepted == if @is_closed { old @accepted } else { old @accepted + [sighting.number] }
  claim @was_offered(old self, sighting)
  claim if (old self).has_true_holds(tree) { @has_true_holds(tree) }
  claim if (old self).has_true_holds(tree) {
    only_adds(old @outbox, @outbox, answer => answer.is_true(tree, @frame))
  }

  if @outbox.size >= max_unsent { @close() }
  if @is_closed { return }
  answer_or_hold(edit @outbox, edit @held, sighting, sighting.convert(tree, @frame))
  @accepted = proof_only(@accepted + [sighting.number])
}

// Tries again to convert each held sighting that `is_affected` picks.
pub fn Subscriber.retry(edit self, tree: Tree, is_affected: fn(Held) -> Bool) {
  claim @carries_on(old self, _ => false)
  claim if every held in old @held { is_affected(held) or held.is_true(tree, @frame) } {
    @has_true_holds(tree)
  }

  claim only_adds(old @outbox, @outbox, answer => answer.is_true(tree, @frame))

  if not @held.any(is_affected) { return }
  waiting = replace(edit @held, [])
  for i, held in waiting {
    invariant is_split(@held, @outbox, waiting[..i], old @outbox)

    if is_affected(held) {
      answer_or_hold(edit @outbox, edit @held, held.sighting, held.sighting.convert(tree, @frame))
    } else {
      @held.push(held)
    }
  }
}

// Each sighting of `reviewed` is either held again, or has one answer after those in `earlier`.
spec fn is_split(held: [Held], outbox: [Answer], reviewed: [Held], earlier: [Answer]) -> Bool {
  held.size <= reviewed.size
    and held.size + outbox.size == reviewed.size + earlier.size
    and every number: Int {
      held_count(held, number) + answer_count(outbox, number)
        == held_count(reviewed, number) + answer_count(earlier, number)
    }
}

// Answers the sighting, or holds it if a later sample may still complete its path.
fn answer_or_hold(
  edit outbox: List<Answer>,
  edit held: List<Held>,
  sighting: Frozen<Sighting>,
  outcome: Outcome,
) {
  if outcome is :missing(missing) and missing.may_arrive() and held.size < max_held {
    held.push(Held { sighting, missing })
  } else {
    outbox.push(Answer { sighting, outcome })
  }
}

// Answers each held sighting that `is_over` picks with a notice.
pub fn Subscriber.give_up(edit self, is_over: fn(Held) -> Bool) {
  claim only_adds(old @outbox, @outbox, answer => {
    any held in old @held { is_over(held) and identical(answer, held.notice()) }
  })

  claim every held in @held { not is_over(held) }
  claim every held in @held {
    any earlier in old @held { identical(held, earlier) }
  }

  claim @accepted == old @accepted and @is_closed == old @is_closed and @frame == old @frame

  waiting = replace(edit @held, [])
  for i, held in waiting {
    invariant is_split(@held, @outbox, waiting[..i], old @outbox)

    if is_over(held) { @outbox.push(held.notice()) } else { @held.push(held) }
  }
}

pub fn Subscriber.close(edit self) {
  @give_up(_ => true)
  @is_closed = true
}

fn Held.notice(self) -> Answer { Answer { sighting: @sighting, outcome: :missing(@missing) } }

pub fn Subscriber.next_deadline(self) -> MonotonicTime? {
  @held.map(held => held.sighting.deadline).min()
}

// Answers to be sent. If `is_last` is set, no more will follow.
pub data Batch { answers: List<Answer>, is_last: Bool }

pub fn Subscriber.take_answers(edit self) -> Batch {
  claim identical(result.answers, old @outbox) and identical(@taken, old @taken + result.answers)

  // By the last batch, each accepted sighting has had its answer.
  claim if result.is_last {
    every number: Int { answer_count(@taken, number) == @accepted.count_of(number) }
  }

  @taken = proof_only(@taken + @outbox)
  Batch { answers: replace(edit @outbox, []), is_last: @is_closed }
}
