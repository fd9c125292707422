import ./helpers { is_near, placed, sample }

fn history_of(samples: [Sample], motion: Motion = :moving) -> History {
  var history = History(motion, 100_000, samples[0])
  for next in samples[1..] { expect history.add(next) }

  history
}

test "a pose is interpolated between the two samples around its time" {
  history = history_of([sample(100), sample(200, 4.0, 0.0, 80.0), sample(400, 4.0, 2.0, 80.0)])
  expect history.pose_at(100) == placed(0.0, 0.0)
  expect is_near(history.pose_at(125), placed(1.0, 0.0, 20.0))
  expect history.pose_at(200) == placed(4.0, 0.0, 80.0)
  expect is_near(history.pose_at(300), placed(4.0, 1.0, 80.0))
  expect history.pose_at(400) == placed(4.0, 2.0, 80.0)
}

test "there's no pose even a microsecond outside the samples" {
  history = history_of([sample(100), sample(200)])
  expect history.lack_at(99) == :too_old
  expect history.lack_at(each(100, 150, 200)) is none
  expect history.lack_at(201) == :late
}

test "a fixed link keeps each pose from its time until the next" {
  history = history_of([sample(100, 1.0), sample(200, 2.0)], :fixed)
  expect history.lack_at(99) == :too_old
  expect history.pose_at(each(100, 199)) == placed(1.0, 0.0)
  expect history.pose_at(each(200, Int.max_value())) == placed(2.0, 0.0)
}

test "a joint turns the short way, whichever sign its quaternion has" {
  history = history_of([sample(0, degrees: 170.0), sample(20, degrees: each(190.0, -170.0))])
  expect is_near(history.pose_at(10), placed(0.0, 0.0, 180.0))
}

test "the slightest turn is interpolated, and so is half a turn, one way or the other" {
  degrees = each(0.0, 1e-6, 0.01, 1.0, 3.0, 179.999)
  slight = history_of([sample(0), sample(4, degrees: degrees)])
  expect is_near(slight.pose_at(1), placed(0.0, 0.0, degrees / 4.0))

  halfway = history_of([sample(0), sample(4, degrees: 180.0)]).pose_at(2)
  expect [90.0, -90.0].any(turn => is_near(halfway, placed(0.0, 0.0, turn)))
}

test "the largest timestamps keep their microseconds" {
  last = Int.max_value()
  history = history_of([sample(last - 4), sample(last, 4.0)])
  expect is_near(history.pose_at(last - 1), placed(3.0, 0.0))
}

test "a sample that's out of order is refused, unless it repeats the latest" {
  var history = history_of([sample(100), sample(200, 2.0)])
  expect not history.add(each(sample(100), sample(150), sample(200, 3.0)))
  expect history.add(sample(200, 2.0))
  expect history == history_of([sample(100), sample(200, 2.0)])
}

test "the latest 4096 samples are kept" {
  history = history_of(List.filled_by(5000, i => sample(2 * i, F64(2 * i))))
  expect history.lack_at(2 * 904 - 1) == :too_old
  for time in 2 * 904..=2 * 4999 {
    expect is_near(history.pose_at(time), placed(F64(time), 0.0))
  }
}

test "a gap stays a gap until the sample before it is dropped" {
  var history = history_of([sample(0)] + List.filled_by(4095, i => sample(1_000_000 + i)))
  expect history.lack_at(each(1, 999_999)) == :gap
  expect history.add(sample(1_004_095))
  expect history.lack_at(999_999) == :too_old
  expect history.lack_at(1_000_000) is none
}

test "a new longest gap opens and closes gaps between the samples that are already there" {
  var history = history_of([0, 10, 200_000, 200_020, 200_025].map(time => sample(time)))
  changes: List<(Int, List<Int>)> = [
    (199_990, []),
    (199_989, [11]),
    (19, [11, 200_019]),
    (0, [5, 11, 200_019, 200_021]),
    (20, [11]),
    (Int.max_value(), []),
  ]
  for (max_gap, in_gaps) in changes {
    history.set_max_gap(max_gap)
    expect [0, 5, 10, 11, 200_019, 200_021].filter(time => history.lack_at(time) == :gap) == in_gaps
  }
}
