// The lines that clients send, and the lines that they're sent.
import ./convert { Missing, Outcome }
import ./history { Motion, Sample, Span, Time }
import ./pose { Pose }
import ./reply { Refusal, Reply }
import ./request { Answer, Question }
import ./sighting { Sighting }
import ./tree { Name, Update }

const decimal_places = 9

pub type Command =
  | update(Update)
  | set_max_gap(child: Name, max_gap: Span)
  | unlink(child: Name)
  | see(label: Name, frame: Name, sample: Sample)
  | ride(label: Name, carrier: Name, frame: Name, sample: Sample)
  | forget(label: Name)
  | ask(label: Name, time: Time)
  | subscribe(frame: Name)

// Why a line isn't a command.
pub type Malformed = bad_command | bad_name | bad_time | bad_pose

// Why the broker ends a connection.
pub type Goodbye = malformed(Malformed) | too_long | too_slow | idle | full | shutting_down

pub fn parse_command(line: [u8]) -> Command {
  text = line.utf8() else fail Malformed.bad_command
  words = text.words().list()
  match words {
    ["move", ..] => :update(parse_update(:moving, words[1..]))
    ["fix", ..] => :update(parse_update(:fixed, words[1..]))
    ["maxgap", child, span] => :set_max_gap(parse_name(child), parse_span(span))
    ["unlink", child] => :unlink(parse_name(child))
    ["see", label, frame, _, ..] =>
      :see(parse_name(label), parse_name(frame), parse_sample(words[3], words[4..]))
    ["ride", label, carrier, frame, _, ..] => :ride(
      parse_name(label),
      parse_name(carrier),
      parse_name(frame),
      parse_sample(words[4], words[5..]),
    )
    ["forget", label] => :forget(parse_name(label))
    ["where", label, time] => :ask(parse_name(label), parse_time(time))
    ["subscribe", frame] => :subscribe(parse_name(frame))
    else => fail Malformed.bad_command
  }
}

fn parse_update(motion: Motion, words: [Str]) -> Update {
  [child, parent, time, ..] = words else fail Malformed.bad_command
  Update {
    child: parse_name(child),
    parent: parse_name(parent),
    motion,
    sample: parse_sample(time, words[3..]),
  }
}

fn parse_name(word: Str) -> Name { Name.of(word) else fail Malformed.bad_name }

fn parse_sample(time: Str, numbers: [Str]) -> Sample {
  Sample { time: parse_time(time), pose: parse_pose(numbers) else fail Malformed.bad_pose }
}

fn parse_time(word: Str) -> Time { parse_micros(word) else fail Malformed.bad_time }

// The protocol has no reason of its own for a bad span.
fn parse_span(word: Str) -> Span { parse_micros(word) else fail Malformed.bad_time }

fn parse_micros(word: Str) -> Int? { Int.of(try word.parse_digits(10)) }

fn parse_pose(words: [Str]) -> Pose? {
  var numbers = List<F64>()
  for word in words { numbers.push(try word.to_float()) }

  [x, y, z, qx, qy, qz, qw] = numbers else return none
  pose.of([x, y, z], [qx, qy, qz, qw])
}

pub fn reply_line(reply: Reply) -> Text {
  match reply {
    :done => "ok\n"
    :numbered(number) => "ok {number}\n"
    :refused(refusal) => refusal_line(refusal)
  }
}

fn refusal_line(refusal: Refusal) -> Text {
  match refusal {
    :has_parent(parent) => "error has_parent {parent}\n"
    :has_motion(motion) => "error is_{motion.name}\n"
    :forms_loop => "error forms_loop\n"
    :out_of_order => "error out_of_order\n"
    :too_many_links => "error too_many_links\n"
    :no_link => "error no_link\n"
    :no_part => "error no_part\n"
    :too_early => "error too_early\n"
    :not_subscribed => "error not_subscribed\n"
    :already_subscribed => "error already_subscribed\n"
    :too_many_subscribers => "error too_many_subscribers\n"
    :out_of_numbers => "error out_of_numbers\n"
  }
}

pub fn goodbye_line(goodbye: Goodbye) -> Text {
  word = match goodbye {
    :malformed(malformed) => malformed.name
    :too_long => "too_long"
    :too_slow => "too_slow"
    :idle => "idle"
    :full => "full"
    :shutting_down => "shutting_down"
  }

  "bye {word}\n"
}

pub fn answer_line(answer: Answer) -> Text {
  match answer.request {
    :sighting(sighting) => sighting_line(sighting, answer.outcome)
    :question(question) => question_line(question, answer.outcome)
  }
}

fn sighting_line(sighting: Sighting, outcome: Outcome) -> Text {
  heading = "{sighting.number} {sighting.label} {sighting.frame} {sighting.sample.time}"
  match outcome {
    :converted(converted) => "seen {heading} {pose_words(converted)}\n"
    :missing(missing) => "missing {heading} {missing_words(missing)}\n"
  }
}

fn question_line(question: Question, outcome: Outcome) -> Text {
  ride = question.ride
  heading = "{question.number} {ride.sighting.label} {ride.carrier} {question.time}"
  match outcome {
    :converted(converted) => "found {heading} {pose_words(converted)}\n"
    :missing(missing) if question.progress is :placed(_) =>
      "lost {heading} {missing_words(missing)}\n"
    :missing(missing) => "lost {heading} unplaced {missing_words(missing)}\n"
  }
}

fn missing_words(missing: Missing) -> Text {
  match missing {
    :no_sample(child, parent, lack, _) => "{lack.name} {child} {parent}"
    :unlinked(from_root, to_root) => "unlinked {from_root} {to_root}"
  }
}

fn pose_words(pose: Pose) -> Text {
  // A quaternion and its negative are the same rotation. Send the one whose w isn't negative.
  [qx, qy, qz, qw] = pose.turn.parts
  sign = if qw < 0.0 { -1.0 } else { 1.0 }
  [pose.at.x, pose.at.y, pose.at.z, sign * qx, sign * qy, sign * qz, sign * qw].map(number_word)
    .join(" ")
}

// Writes no exponent, no trailing zeros and no negative zero.
fn number_word(number: F64) -> Text {
  var word = number.to_fixed(decimal_places)
  while word.ends_with("0") { _ = word.pop() }

  if word.ends_with(".") { _ = word.pop() }
  if word == "-0" { "0" } else { word }
}
