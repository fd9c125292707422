// The state that all connections share.
//
// It's edited in place, so a panic in one of these methods would end the whole process. The line
// below has that proved impossible, for the methods and all that they call.
must not panic

import ./history { Sample }
import ./tree { Name, Refusal, Tree }

pub shared port Hub = State { add_sample }

pub type State { tree: Tree }

pub fn new() -> State { State { tree: Tree() } }

pub fn State.add_sample(edit self, child: Name, parent: Name, sample: Sample) -> Refusal? {
  @tree.add_sample(child, parent, sample)
}
