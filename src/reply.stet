// What a command gets in reply. src/protocol.stet has the words.
import ./history { Motion }
import ./tree { Name }

pub type Reply =
  | done
  | numbered(Int)  // A sighting or a question was accepted, and has this number.
  | refused(Refusal)

pub type Refusal =
  | has_parent(Name)
  | has_motion(Motion)
  | forms_loop
  | out_of_order
  | too_many_links
  | no_link
  | no_part
  | too_early
  | not_subscribed
  | already_subscribed
  | too_many_subscribers
  | out_of_numbers

pub fn Reply.done_unless(refusal: Refusal?) -> Reply { :refused(refusal else return :done) }
