// Reads a message from left to right.

import unicode
import ./spelling
import ./spoken_form { Tidied }

// `rest` is the end of `whole`. Where a message had a tab, both have a space, and only `is_at_tab`
// looks at `with_tabs`. To look ahead, copy the scanner, since `rest` alone has neither the tabs
// nor what came before it.
pub type Scanner { whole: Str, pub readonly rest: Str, with_tabs: Str }

pub fn Scanner.new(message: Tidied) -> Scanner {
  Scanner { whole: message.text, rest: message.text, with_tabs: message.with_tabs }
}

// For a template or a field's value, which has no columns.
pub fn Scanner.verbatim(text: Str) -> Scanner { Scanner { whole: text, rest: text, with_tabs: "" } }

// Returns a scanner at the same place, whose text ends after at most `size` more bytes.
pub fn Scanner.within(self, size: Size) -> Scanner {
  rest = @rest.first_bytes(size)
  Scanner { ..self, whole: @whole.first_bytes(@position() + rest.size), rest }
}

fn Scanner.position(self) -> Int { @whole.size - @rest.size }

// The text that lies between `start` and here. It's empty unless the scanner has moved forward.
pub spec fn Scanner.passed(self, start: Scanner) -> [u8] {
  if @follows(start) { start.rest.bytes[..start.rest.size - @rest.size] } else { [] }
}

pub spec fn Scanner.follows(self, start: Scanner) -> Bool {
  @rest.size <= start.rest.size and start.rest.bytes[start.rest.size - @rest.size..] == @rest
}

pub proof fn passed_in_two(start: Scanner, middle: Scanner, end: Scanner) {
  require middle.follows(start), end.follows(middle)
  claim end.follows(start) and end.passed(start) == middle.passed(start) + end.passed(middle)
}

// Runs a reader, and goes back to where it began if that finds nothing. So a reader can give up
// halfway.
pub fn Scanner.attempt<T: Owned>(edit self, reader: fn(edit Scanner) -> T?) -> T? {
  var ahead = self
  found = try reader(edit ahead)
  self = ahead
  found
}

pub fn Scanner.peek(self) -> Char? {
  var ahead = @rest
  ahead.next_char()
}

// Returns all that has been read.
pub fn Scanner.before(self) -> Str { @whole.first_bytes(@position()) }

pub fn Scanner.previous(self) -> Char? {
  var before = @before()
  before.next_back()
}

// Returns whether a lone letter and its dot were the last that was read.
pub fn Scanner.is_after_initial(self) -> Bool {
  var before = @before()
  before.next_back() == '.'
    and before.next_back() is some(letter)
    and unicode.is_letter(letter)
    and not (before.next_back() is some(c) and is_alphanumeric(c))
}

// Returns what has been read since `rest` was `start`.
pub fn Scanner.since(self, start: Str) -> Text { start.first_bytes(start.size - @rest.size) }

pub fn Scanner.next(edit self) -> Char? {
  claim @follows(old self)
  claim if result is some(c) { @passed(old self) == "{c}" }

  @rest.next_char()
}

pub fn Scanner.is_at(self, is_wanted: fn(Char) -> Bool) -> Bool {
  @peek() is some(c) and is_wanted(c)
}

// Returns whether a digit is next, or a point and then a digit.
pub fn Scanner.is_at_decimal(self) -> Bool { @rest.trim_prefix(".").get(0) is some('0'..='9') }

// Returns whether the space that's next was written as a tab.
pub fn Scanner.is_at_tab(self) -> Bool { @with_tabs.get(@position()) == '\t' }

// Moves past `prefix` if it's next, and returns whether it was.
pub fn Scanner.skip(edit self, prefix: Str) -> Bool {
  @rest = @rest.strip_prefix(prefix) else return false
  true
}

// Moves past `joint` if a character that's wanted follows it, and returns whether it did.
pub fn Scanner.skip_before(edit self, joint: Str, is_wanted: fn(Char) -> Bool) -> Bool {
  after = @rest.strip_prefix(joint) else return false
  if not Scanner { ..self, rest: after }.is_at(is_wanted) { return false }
  @rest = after
  true
}

pub fn Scanner.run(edit self, is_wanted: fn(Char) -> Bool) -> Text {
  claim old @rest == result + @rest

  (run, rest) = unicode.split_prefix_where(@rest, is_wanted)
  text = Text(run)
  @rest = rest
  text
}

pub fn Scanner.skip_spaces(edit self) {
  claim @follows(old self) and every byte in @passed(old self) { byte == ' ' }

  _ = @run(c => c == ' ')
}

// Moves past spaces and line breaks.
pub fn Scanner.skip_blanks(edit self) { _ = @run(c => c is ' ' | '\n') }

// Reads a word such as "we've", in lower case.
pub fn Scanner.word(edit self) -> Text? {
  claim if result is not none { @rest.size < old @rest.size }
  claim @follows(old self)
  claim if result is some(word) { word == unicode.lowered(@passed(old self)) }

  var word = @run(unicode.is_letter)
  if word.is_empty() { return none }
  while @skip_before("'", unicode.is_letter) { word.add("'{@run(unicode.is_letter)}") }
  unicode.lower(word)
}

// Returns the word that comes after any spaces, without moving.
pub fn Scanner.next_word(self) -> Text? {
  var ahead = self
  ahead.skip_spaces()
  ahead.word()
}

// Moves past the next word if it's one of these, in any case, and returns whether it was.
pub fn Scanner.skip_word(edit self, words: [Str]) -> Bool {
  var ahead = self
  word = ahead.word() else return false
  if not words.has(word) { return false }
  self = ahead
  true
}

pub fn Scanner.digits(edit self) -> Text {
  claim old @rest == result + @rest
  claim spelling.is_digits(result)
  claim @rest.get(0) is not some('0'..='9')

  @run(c => c.is_digit())
}

// Reads the symbols that could be inside a serial number.
pub fn Scanner.symbols(edit self) -> Text {
  @run(
    c => not is_alphanumeric(c) and c is not ' ' | '\n' | '(' | ')' | '[' | ']' | '"' | '—' | '…'
  )
}

// Returns whether a number can end here, and so isn't just the start of something like "15-0B" or
// "1.2.3". A word may be joined to it, as in "15-day" or "$5/month".
pub fn Scanner.is_at_end_of_number(self) -> Bool {
  var ahead = self
  next = ahead.next() else return true
  match next {
    '.' | ',' | ':' => not ahead.is_at(c => c.is_digit())
    '-' | '/' | '_' => {
      // This stops at a digit, or else each number of "1--1--…" would read to the end again.
      joined = ahead.run(c => unicode.is_letter(c) or c is '-' | '/' | '_').char_list()
      if ahead.is_at(c => c.is_digit()) { return false }
      is_word = joined.size >= 3 and joined.any(unicode.is_lower)
      is_word or not joined.any(unicode.is_letter)
    }
    else => not @is_at(is_alphanumeric)
  }
}

pub fn is_alphanumeric(c: Char) -> Bool { c.is_digit() or unicode.is_letter(c) }
