// One subscriber, and the answers that it's owed.
import ./convert { Outcome }
import ./history { Sample }
import ./tree { Name, Tree }

// The broker numbers the sightings. `label` is the publisher's own word for what it saw.
pub data Sighting { number: Int, label: Name, frame: Name, sample: Sample }

pub data Answer { sighting: Frozen<Sighting>, outcome: Outcome }

pub type Subscriber { pub readonly frame: Name, pub readonly outbox: List<Answer> = [] }

pub fn Subscriber.new(frame: Name) -> Subscriber { Subscriber { frame } }

pub fn Subscriber.offer(edit self, tree: Tree, sighting: Frozen<Sighting>) {
  outcome = convert.convert(tree, sighting.sample, sighting.frame, @frame)
  @outbox.push(Answer { sighting, outcome })
}

pub fn Subscriber.take_answers(edit self) -> List<Answer> { replace(edit @outbox, []) }
