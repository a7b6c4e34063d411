// What a word such as "call" says about the digits that come later in its sentence.

import ../item { Item }
import ./mark { Mark }
import ./roles { is_label }

pub data PhoningCue {
  // Such a word is earlier in the sentence.
  is_mentioned: Bool = false,
  // It came after any serial's label, as in "find your serial and call".
  is_since_label: Bool = false,
}

pub fn PhoningCue.after(self, item: Item) -> PhoningCue {
  match item {
    :word(
      "call" | "phone" | "telephone" | "tel" | "dial" | "ring" | "text" | "fax" | "mobile"
    ) => PhoningCue { is_mentioned: true, is_since_label: true }
    _ if is_label(item) => PhoningCue { ..self, is_since_label: false }
    else => self
  }
}

// A label outlasts the full stop of a name, so which of the two came last does too.
pub fn PhoningCue.after_mark(self, mark: Mark) -> PhoningCue {
  if mark is :stop_in_name { PhoningCue { ..self, is_mentioned: false } } else { self }
}
