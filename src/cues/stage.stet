// How far the sentence has come on the way from a label to its serial number.

import ../item { Item }
import ./roles { Role, is_label, is_side, role }
import ./verbs

pub type Stage =
  | absent
  // "Serial number: _"
  | next
  // "The serial number of your aid _". An "is" or a colon would bring it back to `next`.
  | awaited
  // "The serial number, printed on the case, _". Only a verb straight away would bring it back.
  | interrupted
  // "Serial number 0012 _", which may go on with another group.
  | just_given
  // The label is somewhere earlier in the sentence.
  | mentioned

pub fn Stage.expects_serial(self) -> Bool { self is :next | :just_given }

// If `is_plural`, a comma or an "and" leads from one serial to another.
pub fn Stage.after(self, item: Item, previous: Item, is_plural: Bool) -> Stage {
  if is_label(item) { return :next }
  match (self, item) {
    (:absent | :mentioned, _) => self
    (:next | :just_given, :serial(_)) => :just_given
    (:next, :word("now" | "still")) if role(previous) is :verb => :next
    (:awaited, :pause(:clause)) => :interrupted
    // "The serial numbers of your left and right aids".
    (:awaited, :word("and" | "or")) if is_side(previous) => :awaited
    (:interrupted, :word(word)) => resume(word)
    else => fade(self, role(item), is_plural)
  }
}

fn resume(word: Str) -> Stage {
  match verbs.lead(word, :after_remark) {
    :now => :next
    :later => :awaited
    :not_at_all => :mentioned
  }
}

table fade(stage: Stage, role: Role, is_plural: Bool) -> Stage {
  :next       | :other   | _    => :awaited
  :next       | _        | _    => :next
  :awaited    | :verb    | _    => :next
  :awaited    | :divider | _    => :mentioned
  :awaited    | _        | _    => :awaited
  :just_given | :divider | true => :just_given
  _           | _        | _    => :mentioned
}
