// Reads the "left" or "right" that says which ear a serial number in a list is for.

import ./context { Context }
import ./fidelity
import ./item { Item }
import ./prose
import ./scanner { Scanner, is_alphanumeric }

// `items` is the word, with the pauses for its own brackets and colon.
pub data Side { word: Text, items: List<Item> }

pub fn read_side(edit text: Scanner, context: Context) -> Side? {
  claim text.follows(old text)
  claim if result is some(found) {
    fidelity.is_faithful_prose(text.passed(old text), found.items)
  }

  claim if result is not none { text.rest.size < old text.rest.size }

  if not context.serial.is_in_labeled_list() { return none }
  text.attempt(ahead => read_with_colon(edit ahead, context)) else read_with_brackets(edit text)
}

// Returns whether a side follows with no space before it, as in "0017:left" or "0017,right:0018".
pub fn is_at_side(text: Scanner, context: Context) -> Bool {
  var ahead = copy text
  if not context.serial.is_in_labeled_list() { return false }
  is_at_stop_before_side(text)
    or (not ahead.run(is_punctuation).is_empty() and read_word(edit ahead) is not none)
}

// Returns whether a full stop is next, and then "Left:" or "Right:".
pub fn is_at_stop_before_side(text: Scanner) -> Bool {
  var ahead = copy text
  if not ahead.skip(".") { return false }
  ahead.skip_blanks()
  if not ahead.skip_word(["left", "right"]) { return false }
  ahead.skip_spaces()
  ahead.skip(":")
}

fn read_with_colon(edit text: Scanner, context: Context) -> Side? {
  claim text.follows(old text)
  claim if result is some(found) {
    fidelity.is_faithful_prose(text.passed(old text), found.items)
  }

  before = text.attempt(ahead => read_mark_before(edit ahead, [':'])) else []
  spec from = text
  side = try read_with_brackets(edit text)
  spec to = text
  after = text.attempt(ahead => read_mark_after(edit ahead, [':'])) else []
  proof fidelity.read_on_in_prose(old text, before, from, side.items, to)

  // In "0017 (left) and 0018 (right): 1-15-2027", the colon is the sentence's, and ends the list.
  may_be_last = context.previous is :serial(_) and context.serial.listing.awaits_last_side()
  if may_be_last and not is_at_divider(text) { return none }
  Side { word: side.word, items: before + side.items + after }
}

fn read_with_brackets(edit text: Scanner) -> Side? {
  claim text.follows(old text)
  claim if result is some(found) {
    fidelity.is_faithful_prose(text.passed(old text), found.items)
  }

  opening = text.attempt(ahead => read_mark_before(edit ahead, ['(', '['])) else []
  spec at_word = text
  word = try read_word(edit text)
  items = opening + [Item.word(word)]
  proof fidelity.read_on_in_prose(old text, opening, at_word, [:word(word)], text)
  if opening.is_empty() { return Side { word, items } }

  spec at_colon = text
  colon = text.attempt(ahead => read_mark_after(edit ahead, [':'])) else []
  spec at_closing = text
  closing = try read_mark_after(edit text, [')', ']'])
  proof fidelity.read_on_in_prose(old text, items, at_colon, colon, at_closing)
  proof fidelity.read_on_in_prose(old text, items + colon, at_closing, closing, text)
  Side { word, items: items + colon + closing }
}

// Finds nothing in a serial number that only begins with the word, such as "LEFT-12" or "right7".
fn read_word(edit text: Scanner) -> Text? {
  word = try text.word()
  if word is not "left" | "right" { return none }
  if text.is_at(is_punctuation) or is_at_stop_before_side(text) { return word }
  var ahead = copy text
  _ = ahead.symbols()
  if ahead.is_at(is_alphanumeric) { none } else { word }
}

fn is_punctuation(c: Char) -> Bool { c is ':' | ',' | ';' }

fn read_mark_before(edit text: Scanner, marks: [Char]) -> List<Item>? {
  claim text.follows(old text)
  claim if result is some(found) { fidelity.is_faithful_prose(text.passed(old text), found) }

  pause = try read_mark(edit text, marks)
  spec at_spaces = text
  text.skip_spaces()
  proof fidelity.read_on_in_prose(old text, [pause], at_spaces, [], text)
  [pause]
}

fn read_mark_after(edit text: Scanner, marks: [Char]) -> List<Item>? {
  claim text.follows(old text)
  claim if result is some(found) { fidelity.is_faithful_prose(text.passed(old text), found) }

  text.skip_spaces()
  spec at_mark = text
  pause = try read_mark(edit text, marks)
  proof fidelity.read_on_in_prose(old text, [], at_mark, [pause], text)
  [pause]
}

fn read_mark(edit text: Scanner, marks: [Char]) -> Item? {
  mark = try text.next()
  if marks.has(mark) { prose.mark_item(mark) } else { none }
}

fn is_at_divider(text: Scanner) -> Bool {
  text.is_at(c => c is ',' | ';')
    or is_at_stop_before_side(text)
    or text.next_word() is some("and" | "or")
}
