// One subscriber, and the answers that it's owed.
import ./convert { Missing, Outcome }
import ./history { Sample }
import ./tree { Name, Tree }

const max_held = 512
const max_unsent = 10_000

// The broker numbers the sightings. `label` is the publisher's own word for what it saw.
pub data Sighting {
  number: Int,
  label: Name,
  frame: Name,
  sample: Sample,
  deadline: MonotonicTime,  // when it stops waiting for links
}

pub data Answer { sighting: Frozen<Sighting>, outcome: Outcome }

// A sighting that waits, and what it waits for.
pub data Held { sighting: Frozen<Sighting>, missing: Missing }

pub type Subscriber {
  pub readonly frame: Name,
  pub readonly held: List<Held> = [],
  pub readonly outbox: List<Answer> = [],
  pub readonly is_closed: Bool = false,  // It takes no more sightings, and holds none.
}

pub fn Subscriber.new(frame: Name) -> Subscriber { Subscriber { frame } }

// Takes a new sighting. A subscriber that's too far behind is closed instead, so that what it does
// get has no holes.
pub fn Subscriber.offer(edit self, tree: Tree, sighting: Frozen<Sighting>) {
  if @outbox.size >= max_unsent { @close() }
  if not @is_closed { @answer_or_hold(tree, sighting) }
}

// Answers the sighting, or holds it if a later sample may still complete its path.
fn Subscriber.answer_or_hold(edit self, tree: Tree, sighting: Frozen<Sighting>) {
  outcome = convert.convert(tree, sighting.sample, sighting.frame, @frame)
  if outcome is :missing(missing) and missing.may_arrive() and @held.size < max_held {
    @held.push(Held { sighting, missing })
  } else {
    @outbox.push(Answer { sighting, outcome })
  }
}

// Tries again to convert each held sighting that `is_affected` picks.
pub fn Subscriber.retry(edit self, tree: Tree, is_affected: fn(Held) -> Bool) {
  if not @held.any(is_affected) { return }
  for held in take replace(edit @held, []) {
    if is_affected(held) { @answer_or_hold(tree, held.sighting) } else { @held.push(held) }
  }
}

// Answers each held sighting that `is_over` picks with a notice.
pub fn Subscriber.give_up(edit self, is_over: fn(Held) -> Bool) {
  @outbox.append(@held.filter(is_over).map(Held.notice))
  @held.retain(held => not is_over(held))
}

pub fn Subscriber.close(edit self) {
  @give_up(_ => true)
  @is_closed = true
}

fn Held.notice(self) -> Answer { Answer { sighting: @sighting, outcome: :missing(@missing) } }

pub fn Subscriber.next_deadline(self) -> MonotonicTime? {
  @held.map(held => held.sighting.deadline).min()
}

// Answers to be sent. If `is_last` is set, no more will follow.
pub data Batch { answers: List<Answer>, is_last: Bool }

pub fn Subscriber.take_answers(edit self) -> Batch {
  Batch { answers: replace(edit @outbox, []), is_last: @is_closed }
}
