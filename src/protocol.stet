// The lines that clients send, and the lines that they're sent.
import ./tree { Name, Refusal }

pub type Command = move(child: Name, parent: Name)

// Why a line isn't a command.
pub type Malformed = bad_command | bad_name

pub fn parse_command(line: [u8]) -> Command {
  text = line.utf8() else fail Malformed.bad_command
  match text.words().list() {
    ["move", child, parent] => :move(parse_name(child), parse_name(parent))
    else => fail Malformed.bad_command
  }
}

fn parse_name(word: Str) -> Name { Name.of(word) else fail Malformed.bad_name }

pub fn refusal_line(refusal: Refusal) -> Text {
  match refusal {
    :has_parent(parent) => "error has_parent {parent}\n"
    :forms_loop => "error forms_loop\n"
    :too_many_links => "error too_many_links\n"
  }
}
