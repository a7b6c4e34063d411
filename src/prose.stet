// Reads the words and punctuation between a message's numbers.

import unicode
import ./context { is_weekday }
import ./fidelity
import ./item { Item }
import ./labels
import ./scanner { Scanner, is_alphanumeric }

// Reads a word, or several that are joined up, as in "follow-up", "and/or" or "example.com". It
// stops before a label, as in "Model/SN".
pub fn read_words(edit text: Scanner) -> List<Item>? {
  claim if result is not none { text.rest.size < old text.rest.size }
  claim text.follows(old text)
  claim if result is some(found) { fidelity.is_faithful_prose(text.passed(old text), found) }

  var items = List<Item>()
  loop {
    invariant text.follows(old text) and fidelity.is_faithful_prose(text.passed(old text), items)

    spec at_word = text
    word = try text.word()
    proof fidelity.read_on_in_prose(old text, items, at_word, [:word(word)], text)
    items.push(:word(word))
    spec at_joint = text
    spec words = items
    if text.skip_before(".", unicode.is_lower) {
      items.push(:word("dot"))
    } else if text.skip_before("/", unicode.is_letter) {
      items.push(:word("slash"))
    } else if text.skip_before("_", unicode.is_letter) {
      items.push(:word("underscore"))
    } else if text.skip_before("-", unicode.is_letter) {
      is_between_days = is_weekday(word) and text.next_word() is some(next) and is_weekday(next)
      if is_between_days { items.push(:word("to")) }
    } else {
      // The dot of "Dr. Lee" doesn't end a sentence.
      if word is "dr" | "mr" | "mrs" | "ms" | "tel" | "ext" { _ = text.skip(".") }
      proof fidelity.read_on_in_prose(old text, items, at_joint, [], text)
      return items
    }

    proof fidelity.read_on_in_prose(old text, words, at_joint, items[words.size..], text)
    prove items == words + items[words.size..]
    if labels.is_at_ser(text) { return items }
    if text.previous() == '/' and labels.is_at_short_label(text) { return items }
  }
}

pub fn read_slash_and_word(edit text: Scanner) -> List<Item>? {
  claim text.follows(old text)
  claim if result is some(found) { fidelity.is_faithful_prose(text.passed(old text), found) }

  if not text.skip("/") { return none }
  spec at_word = text
  word = try text.word()
  proof fidelity.read_on_in_prose(old text, [:word("slash")], at_word, [:word(word)], text)
  [:word("slash"), :word(word)]
}

// Returns what's heard for a character that's no part of a word or a number. A symbol that isn't
// known here is a word in itself, so that it's played if it has a recording, and else reported.
pub fn mark_item(mark: Char) -> Item? {
  claim match result {
    some(item) => fidelity.is_faithful_prose("{mark}", [item])
    none => fidelity.is_faithful_prose("{mark}", [])
  }

  match mark {
    ' ' | '"' | '\'' => none
    '.' | '!' | '?' | '…' => :pause(:sentence)
    '(' | ')' | '[' | ']' => :pause(:group)
    ':' => :pause(:colon)
    ',' | ';' | '-' | '—' | '•' | '\n' => :pause(:clause)
    else => :word(symbol_word(mark) else unicode.lower("{mark}"))
  }
}

fn symbol_word(symbol: Char) -> Str? {
  match symbol {
    '&' => "and"
    '%' => "percent"
    '@' => "at"
    '+' => "plus"
    '#' => "number"
    '/' => "slash"
    '$' => "dollars"
    '£' => "pounds"
    '€' => "euros"
    '¢' => "cents"
    else => none
  }
}
