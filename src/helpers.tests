// Short ways for tests to make poses and to compare them.
import ./history { Sample, Time }
import ./pose { Pose }

// Returns a pose that's turned counterclockwise about the z axis.
pub fn placed(x: F64, y: F64, degrees: F64 = 0.0) -> Pose {
  half = degrees.to_radians() / 2.0
  pose.of([x, y, 0.0], [0.0, 0.0, half.sin(), half.cos()]) else panic("not a pose")
}

pub fn sample(time: Time, x: F64 = 0.0, y: F64 = 0.0, degrees: F64 = 0.0) -> Sample {
  Sample { time, pose: placed(x, y, degrees) }
}

// A quaternion and its negative are the same rotation.
pub fn is_near(a: Pose, b: Pose) -> Bool {
  (a.at - b.at).length() < 1e-9 and [1.0, -1.0].any(sign => {
    every i in 0..4 { (a.turn.parts[i] - sign * b.turn.parts[i]).abs() < 1e-9 }
  })
}
