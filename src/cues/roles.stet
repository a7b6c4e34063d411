// What an item does between a label and its serial number.

import ../item { Item }
import ./verbs

pub type Role = filler | verb | divider | other

pub fn role(item: Item) -> Role {
  match item {
    :word("number" | "numbers" | "id" | "in" | "with") => :filler
    _ if is_enclosing_mark(item) => :filler
    :word("=") | :pause(:colon) => :verb
    :word(word) if verbs.leads(word, :in_clause) => :verb
    :word("and" | "or" | "but") | :pause(_) => :divider
    else => :other
  }
}

// Every label is read as one of these words, even "S/N".
pub fn is_label(item: Item) -> Bool { item is :word("serial" | "serials") }

pub fn is_side(item: Item) -> Bool { item is :word("left" | "right") }

// A bracket is heard as a group's pause.
pub fn is_enclosing_mark(item: Item) -> Bool {
  item is :pause(:group) | :word("*" | "`" | "<" | ">" | "«" | "»")
}
