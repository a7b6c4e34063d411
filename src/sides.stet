// Reads the "left" or "right" that says which ear a serial number in a list is for.

import ./context { Context }
import ./item { Item }
import ./prose
import ./scanner { Scanner, is_alphanumeric }

// `items` is the word, with the pauses for its own brackets and colon.
pub data Side { word: Text, items: List<Item> }

pub fn read_side(edit text: Scanner, context: Context) -> Side? {
  claim if result is not none { text.rest.size < old text.rest.size }

  if not context.is_in_labeled_list() { return none }
  text.attempt(ahead => read_with_colon(edit ahead, context)) else read_with_brackets(edit text)
}

// Returns whether a side follows with no space before it, as in "0017:left" or "0017,right:0018".
pub fn is_at_side(text: Scanner, context: Context) -> Bool {
  var ahead = copy text
  context.is_in_labeled_list()
    and not ahead.run(is_punctuation).is_empty()
    and read_word(edit ahead) is not none
}

fn read_with_colon(edit text: Scanner, context: Context) -> Side? {
  before = text.attempt(ahead => read_mark_before(edit ahead, [':'])) else []
  side = try read_with_brackets(edit text)
  after = text.attempt(ahead => read_mark_after(edit ahead, [':'])) else []

  // In "0017 (left) and 0018 (right): 1-15-2027", the colon is the sentence's, and ends the list.
  if context.awaits_last_side() and not is_at_divider(text) { return none }
  Side { word: side.word, items: before + side.items + after }
}

fn read_with_brackets(edit text: Scanner) -> Side? {
  var items = text.attempt(ahead => read_mark_before(edit ahead, ['(', '['])) else []
  is_bracketed = not items.is_empty()
  word = try read_word(edit text)
  items.push(:word(word))
  if is_bracketed {
    items.append(text.attempt(ahead => read_mark_after(edit ahead, [':'])) else [])
    items.append(try read_mark_after(edit text, [')', ']']))
  }

  Side { word, items }
}

// Finds nothing in a serial number that only begins with the word, such as "LEFT-12" or "right7".
fn read_word(edit text: Scanner) -> Text? {
  word = try text.word()
  if word is not "left" | "right" { return none }
  if text.is_at(is_punctuation) { return word }
  var ahead = copy text
  _ = ahead.symbols()
  if ahead.is_at(is_alphanumeric) { none } else { word }
}

fn is_punctuation(c: Char) -> Bool { c is ':' | ',' | ';' }

fn read_mark_before(edit text: Scanner, marks: [Char]) -> List<Item>? {
  pause = try read_mark(edit text, marks)
  _ = text.run(c => c == ' ')
  [pause]
}

fn read_mark_after(edit text: Scanner, marks: [Char]) -> List<Item>? {
  _ = text.run(c => c == ' ')
  [try read_mark(edit text, marks)]
}

fn read_mark(edit text: Scanner, marks: [Char]) -> Item? {
  mark = try text.next()
  if marks.has(mark) { prose.mark_item(mark) } else { none }
}

fn is_at_divider(text: Scanner) -> Bool {
  text.is_at(c => c is ',' | ';') or text.next_word() is some("and" | "or")
}
