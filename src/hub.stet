// The state that all connections share.
//
// It's edited in place, so a panic in one of these methods would end the whole process. The line
// below has that proved impossible, for the methods and all that they call.
must not panic

import tasks
import ./history { Sample }
import ./subscriber { Answer, Sighting, Subscriber }
import ./tree { Name, Refusal, Tree }

const max_subscribers = 64

const answers_added = tasks.Notify.new()

pub shared port Hub = Broker {
  add_sample,
  publish,
  subscribe,
  unsubscribe,
  has_answers,
  take_answers,
}

// A subscriber's id is used again once it has left.
pub type SubscriberId = Int where 0 <= it < max_subscribers

pub type Broker {
  tree: Tree,
  subscribers: Map<SubscriberId, Subscriber> = Map(),
  last_number: Int = 0,
}

pub fn new() -> Broker { Broker { tree: Tree() } }

// This is woken when the subscriber has something to be sent.
pub fn wake_key(id: SubscriberId) -> tasks.Notify { answers_added.derive(id) }

pub fn Broker.add_sample(edit self, child: Name, parent: Name, sample: Sample) -> Refusal? {
  @tree.add_sample(child, parent, sample)
}

// Offers a sighting to every subscriber, and returns its number, or none if the numbers have run
// out.
pub fn Broker.publish(edit self, label: Name, frame: Name, sample: Sample) -> Int? {
  @last_number = try @last_number.checked_add(1)
  sighting = Frozen.of(Sighting { number: @last_number, label, frame, sample })
  for id, edit subscriber in @subscribers {
    subscriber.offer(@tree, sighting)
    wake_key(id).wake_all()
  }

  @last_number
}

// Returns none if there's no room for another subscriber.
pub fn Broker.subscribe(edit self, frame: Name) -> SubscriberId? {
  for id in 0..max_subscribers {
    if @subscribers.has(id) { continue }
    @subscribers[id] = Subscriber(frame)
    return id
  }

  none
}

pub fn Broker.unsubscribe(edit self, id: SubscriberId) { @subscribers.swap_remove(id) }

pub fn Broker.has_answers(self, id: SubscriberId) -> Bool {
  @subscribers.get(id) is some(subscriber) and not subscriber.outbox.is_empty()
}

pub fn Broker.take_answers(edit self, id: SubscriberId) -> List<Answer> {
  edit subscriber = @subscribers.get(id) else return []
  subscriber.take_answers()
}
