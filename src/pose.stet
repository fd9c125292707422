// Positions and rotations.
import vectors { vec3 }
import extra/space

// Where something is and how it's turned, in some frame's coordinates. A link's pose is its child's
// in its parent's coordinates.
pub type Pose = space.Pose<F64>

// With this limit, no sum along a path can overflow to infinity.
const max_coordinate = 1e9

// A rotation that was rounded to two decimal places is still within this of a unit quaternion. The
// second term is for the rounding of floats, in which 1.01 - 1 is over 0.01.
const max_rotation_error = 0.01 + 1e-12

// Returns none unless the position is in range and the rotation is close to a unit quaternion.
pub fn of(position: [F64; 3], rotation: [F64; 4]) -> Pose? {
  if not position.all(coordinate => coordinate.abs() <= max_coordinate) { return none }
  length = rotation.sum(part => part * part).sqrt()
  if not ((length - 1.0).abs() <= max_rotation_error) { return none }
  Pose {
    at: vec3(position[0], position[1], position[2]),
    turn: try space.Quat { parts: rotation }.normalize(),
  }
}

// Returns the pose that's `fraction` of the way along a straight line, and along the shorter turn.
pub fn between(from: Pose, to: Pose, fraction: F64) -> Pose {
  Pose { at: from.at.mix(to.at, fraction), turn: from.turn.slerp(to.turn, fraction) }
}
