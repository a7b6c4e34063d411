// What the sentence so far says about the digits that come next.

import unicode
import ./item { Item }

// How a cue, such as the word "serial", bears on what comes next.
pub type Cue =
  | absent
  // "Serial number: _"
  | next
  // "The serial number of your aid _". An "is" would bring it back to `next`.
  | awaited
  // "Serial number 0012 _", which may go on with another group.
  | just_given
  // It's somewhere earlier in the sentence.
  | mentioned

pub type Context {
  // In a message that's written in capitals, they don't mark a word as a serial number.
  pub readonly is_shouted: Bool,
  pub readonly serial: Cue = :absent,
  // After "serial numbers", a comma or an "and" leads to another.
  is_list: Bool = false,
}

pub fn Context.new(message: Str) -> Context {
  Context {
    is_shouted: message.contains("SERIAL") or not message.char_list().any(unicode.is_lower),
  }
}

pub fn Context.hear(edit self, item: Item) {
  if item is :pause(:sentence) {
    self = Context { is_shouted: @is_shouted }
    return
  }

  if item is :word("numbers" | "serials") { @is_list = true }
  @serial = if item is :word("serial" | "serials") {
    :next
  } else if item is :serial(_) and @serial is :next | :just_given {
    :just_given
  } else {
    fade(@serial, role(item), @is_list)
  }
}

// What an item does between a cue and its number.
type Role = filler | verb | divider | other

fn role(item: Item) -> Role {
  match item {
    :word("number" | "numbers") => :filler
    :word("is" | "are" | "was" | "were" | "reads") => :verb
    :word("and" | "or" | "but") | :pause(_) => :divider
    else => :other
  }
}

table fade(cue: Cue, role: Role, is_list: Bool) -> Cue {
  :absent     | _        | _    => :absent
  :next       | :other   | _    => :awaited
  :next       | _        | _    => :next
  :awaited    | :verb    | _    => :next
  :awaited    | :divider | _    => :mentioned
  :awaited    | _        | _    => :awaited
  :just_given | :divider | true => :just_given
  _           | _        | _    => :mentioned
}
