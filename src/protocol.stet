// The lines that clients send, and the lines that they're sent.
import ./history { Sample, Time }
import ./pose { Pose }
import ./tree { Name, Refusal }

pub type Command = move(child: Name, parent: Name, sample: Sample)

// Why a line isn't a command.
pub type Malformed = bad_command | bad_name | bad_time | bad_pose

pub fn parse_command(line: [u8]) -> Command {
  text = line.utf8() else fail Malformed.bad_command
  words = text.words().list()
  match words {
    ["move", child, parent, _, ..] =>
      :move(parse_name(child), parse_name(parent), parse_sample(words[3], words[4..]))
    else => fail Malformed.bad_command
  }
}

fn parse_name(word: Str) -> Name { Name.of(word) else fail Malformed.bad_name }

fn parse_sample(time: Str, numbers: [Str]) -> Sample {
  Sample {
    time: parse_time(time) else fail Malformed.bad_time,
    pose: parse_pose(numbers) else fail Malformed.bad_pose,
  }
}

fn parse_time(word: Str) -> Time? { Time.of(try word.parse_digits(10)) }

fn parse_pose(words: [Str]) -> Pose? {
  var numbers = List<F64>()
  for word in words { numbers.push(try word.to_float()) }

  [x, y, z, qx, qy, qz, qw] = numbers else return none
  pose.of([x, y, z], [qx, qy, qz, qw])
}

pub fn refusal_line(refusal: Refusal) -> Text {
  match refusal {
    :has_parent(parent) => "error has_parent {parent}\n"
    :forms_loop => "error forms_loop\n"
    :out_of_order => "error out_of_order\n"
    :too_many_links => "error too_many_links\n"
  }
}
