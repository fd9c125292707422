// Gives the subscribers' connections a turn during a burst, or many publishers could fill an outbox
// between them before any of it was sent.
import tasks
import ./hub { Hub }

const sightings_per_turn = 256

pub shared port Turns = Tally { add_sighting, end_turn }

// `served` is how many of the sightings every connection has since had a turn to send.
pub type Tally { published: Int = 0, served: Int = 0 }

pub fn new() -> Tally { Tally {} }

// If a turn is due, returns how many sightings it will serve.
pub fn Tally.add_sighting(edit self) -> Int? {
  @published += 1
  if @published - @served >= sightings_per_turn { @published } else { none }
}

pub fn Tally.end_turn(edit self, served: Int) { @served = max(@served, served) }

// A publisher calls this after each sighting. It doesn't wait for anyone to read.
pub fn give_way() {
  // It never looks at a subscriber, so one that has stopped can't change the others' pace.
  claim never uses Hub

  served = Turns.add_sighting() else return

  // This lets every task that's ready run, and waits for nothing more. `yield_now` would only do
  // that once this task had run for a millisecond.
  _ = tasks.sleep(0s)

  // Until the turn has been had, the other publishers have to find it due and give way too. If it
  // were recorded first, each could publish a whole turn's sightings ahead of the subscribers.
  Turns.end_turn(served)
}
