// One link's latest samples, and its pose at any instant that they cover.
import ./pose { Pose }

const max_samples = 4096

// Microseconds, on a clock that the devices share. The broker never compares it with its own.
pub type Time = Int where 0 <= it

// A length of time on that clock. A Duration can't hold the longest.
pub type Span = Int where 0 <= it

pub data Sample { time: Time, pose: Pose }

// A moving link is interpolated. A fixed one keeps each pose until its next sample, if it gets one,
// as a camera's mount does until it's calibrated again.
pub type Motion = moving | fixed

pub type History {
  pub readonly motion: Motion,
  pub readonly max_gap: Span,  // how far apart two samples may be, and still be blended
  pub readonly samples: Deque<Sample>,
  // When the latest gap ended. Searching each link for a gap would make conversions much slower.
  unbroken_since: Time = 0,
}
  claim 1 <= @samples.size <= max_samples
  claim is_in_order(@samples.items())
  claim every i in 1..@samples.size {
    (from, to) = (@samples[i - 1].time, @samples[i].time)
    to <= @unbroken_since or not is_gap(from, to, @max_gap)
  }

spec fn is_in_order(samples: [Sample]) -> Bool {
  every later in 0..samples.size {
    every earlier in 0..later { samples[earlier].time < samples[later].time }
  }
}

// Why a link has no pose at some time.
pub type Lack =
  | too_old  // Its samples begin after that time.
  | gap      // The two around it are too far apart.
  | late     // They end before it.

pub fn History.new(motion: Motion, max_gap: Span, first: Sample) -> History {
  claim result.motion == motion and result.max_gap == max_gap
  claim identical(result.samples.items(), [first])

  History { motion, max_gap, samples: Deque.of([first]) }
}

pub fn History.oldest(self) -> Sample { @samples[0] }

pub fn History.latest(self) -> Sample { @samples[@samples.size - 1] }

// Returns false if the sample is out of order. Slipping it in would change poses that subscribers
// have already been sent. A device that reconnects may repeat its latest sample.
pub fn History.add(edit self, sample: Sample) -> Bool {
  claim is_extended(old self, sample, self)
  claim result == (old self).accepts(sample)

  if sample.time <= @latest().time { return sample == @latest() }
  if is_gap(@latest().time, sample.time, @max_gap) { @unbroken_since = sample.time }
  if @samples.size == max_samples { @samples.pop_front() }
  @samples.push_back(sample)
  true
}

pub spec fn History.accepts(self, sample: Sample) -> Bool {
  sample.time > @latest().time or sample == @latest()
}

// A later sample goes at the end, and pushes out the oldest only if there's no room. Any other
// changes nothing.
pub spec fn is_extended(before: History, sample: Sample, after: History) -> Bool {
  if sample.time <= before.latest().time { return identical(after, before) }
  dropped = if before.samples.size == max_samples { 1 } else { 0 }
  after.motion == before.motion
    and after.max_gap == before.max_gap
    and identical(after.samples.items(), before.samples.items()[dropped..] + [sample])
}

// The new longest gap applies to the samples that are already here too.
pub fn History.set_max_gap(edit self, max_gap: Span) {
  claim @max_gap == max_gap and @motion == old @motion and identical(@samples, old @samples)

  @max_gap = max_gap
  @unbroken_since = last_gap_end(@samples, max_gap)
}

// Returns 0 if there's no gap.
fn last_gap_end(samples: Deque<Sample>, max_gap: Span) -> Time {
  for i in reverse 1..samples.size {
    if is_gap(samples[i - 1].time, samples[i].time, max_gap) { return samples[i].time }
  }

  0
}

// Returns none if the samples cover the time.
pub fn History.lack_at(self, time: Time) -> Lack? {
  claim (result == :too_old) == every sample in @samples.items() { time < sample.time }
  claim (result == :gap) == @has_gap_at(time)
  claim (result == :late)
    == (@motion is :moving and every sample in @samples.items() { sample.time < time })
  claim if result is none and @motion is :moving { @was_measured_at(time) }

  if time < @oldest().time { return :too_old }
  if @motion is :fixed { return none }
  if time > @latest().time { return :late }
  prove @samples[@last_index_by(time)].time <= time  // This names a sample for the last claim.
  if time >= @unbroken_since { return none }
  index = @last_index_by(time)
  if @samples[index].time == time { return none }
  if is_gap(@samples[index].time, @samples[index + 1].time, @max_gap) { :gap } else { none }
}

// This needs no search, as `lack_at` may.
pub fn History.is_late(self, time: Time) -> Bool {
  claim result == (@lack_at(time) == :late)

  @motion is :moving and time > @latest().time
}

pub fn is_gap(from: Time, to: Time, max_gap: Span) -> Bool { to - from > max_gap }

// The time is strictly between two neighboring samples that are more than the longest gap apart.
pub spec fn History.has_gap_at(self, time: Time) -> Bool {
  @motion is :moving and any i in 1..@samples.size {
    (from, to) = (@samples[i - 1], @samples[i])
    from.time < time < to.time and to.time - from.time > @max_gap
  }
}

// The device gave this link's pose at that very time, or on both sides of it within the longest
// gap.
pub spec fn History.was_measured_at(self, time: Time) -> Bool {
  any from in @samples.items() {
    from.time == time or any to in @samples.items() {
      from.time < time < to.time and to.time - from.time <= @max_gap
    }
  }
}

pub fn History.pose_at(self, time: Time) -> Pose {
  proved require @lack_at(time) is none

  // It's a sample's own pose, unless a moving link is between two neighboring samples.
  claim every from in @samples.items() {
    if from.time == time { identical(result, from.pose) }
  }

  claim every i, from in @samples.items() {
    if @motion is :fixed
        and from.time < time
        and (i + 1 == @samples.size or time < @samples[i + 1].time) {
      identical(result, from.pose)
    }
  }

  claim every i in 1..@samples.size {
    (from, to) = (@samples[i - 1], @samples[i])
    if @motion is :moving and from.time < time < to.time {
      identical(
        result,
        pose.between(from.pose, to.pose, F64(time - from.time) / F64(to.time - from.time)),
      )
    }
  }

  index = @last_index_by(time)
  before = @samples[index]
  if @motion is :fixed or before.time == time { return before.pose }
  interpolate(before, @samples[index + 1], time)
}

// Finds the last sample that's no later than `time`.
fn History.last_index_by(self, time: Time) -> Size {
  proved require @oldest().time <= time
  claim result < @samples.size and @samples[result].time <= time
  claim result + 1 == @samples.size or time < @samples[result + 1].time

  var low = 0, high = @samples.size
  while high - low > 1 {
    middle = (low + high) / 2
    if @samples[middle].time <= time { low = middle } else { high = middle }
  }

  low
}

fn interpolate(before: Sample, after: Sample, time: Time) -> Pose {
  proved require before.time < time < after.time

  // Subtracting before converting keeps the microseconds of a large timestamp.
  pose.between(before.pose, after.pose, F64(time - before.time) / F64(after.time - before.time))
}
