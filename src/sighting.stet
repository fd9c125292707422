// One published position.
import ./convert { Missing, Outcome, Wait, is_outcome }
import ./history { Sample }
import ./tree { Name, Tree }

// The broker numbers the sightings. `label` is the publisher's own word for what it saw.
pub data Sighting {
  number: Int,
  label: Name,
  frame: Name,
  sample: Sample,
  deadline: MonotonicTime,  // when it stops waiting for links
}

// Whether that's the sighting's outcome for this viewer, as the links now stand.
pub spec fn Sighting.has_outcome(self, tree: Tree, viewer: Name, outcome: Outcome) -> Bool {
  is_outcome(tree, @sample, @frame, viewer, outcome)
}

pub fn Sighting.wait(self, viewer: Name, missing: Missing) -> Wait {
  Wait { from: @frame, to: viewer, time: @sample.time, missing }
}

pub fn Sighting.convert(self, tree: Tree, viewer: Name) -> Outcome {
  claim @has_outcome(tree, viewer, result)

  convert.convert(tree, @sample, @frame, viewer)
}
