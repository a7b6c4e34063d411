// Finds serial numbers, by the words before them or by their look.

import unicode
import ./context { Context }
import ./fidelity
import ./labels
import ./prices
import ./scanner { Scanner, is_alphanumeric }
import ./sides

// Reads what comes straight after "serial number", even if it looks like a date or a phone number.
pub fn read_announced(edit text: Scanner, context: Context) -> Text? {
  claim if result is not none { text.rest.size < old text.rest.size }
  claim if result is some(found) { old text.rest == found + text.rest }
  claim if result is some(found) {
    fidelity.is_faithful_prose(text.passed(old text), [:serial(found)])
  }

  if not context.serial.is_expected() or prices.is_at_sure_price(text, context) { return none }
  var serial = try read_joined(edit text)
  is_capitals = not serial.char_list().any(unicode.is_lower) and not is_at_apostrophe(text)
  var is_serial =
    has_digit(serial) or (is_capitals and not (context.setting.is_shouted and may_be_word(serial)))
  while not sides.is_at_side(text, context) and text.attempt(read_symbols_and_more) is some(more) {
    if not is_serial and serial.size > max_search_for_digit { return none }
    if has_digit(more) { is_serial = true }
    serial.add(more)
  }

  if is_serial { serial } else { none }
}

// Looks only at the start, since the caller may leave the rest unread and then ask again.
pub fn is_at_announced(text: Scanner, context: Context) -> Bool {
  var ahead = text.within(max_search_for_digit)
  read_announced(edit ahead, context) is not none
}

// Decides for capitals, in a message whose words are written in them too.
fn may_be_word(letters: Str) -> Bool {
  // "AB/SN" is no more a word than "AB" is.
  stem = letters.trim_suffix("/SN").trim_suffix("/S/N")
  looks_like_word(letters) and looks_like_word(stem)
}

fn looks_like_word(letters: Str) -> Bool {
  if letters.size <= 3 { return short_words.words().has(letters) }
  letters.bytes.any(byte => byte is 'A' | 'E' | 'I' | 'O' | 'U' | 'Y')
}

// Those that may follow a label or a serial number. One that's missing here is spelled.
const short_words = """
  A I AM AN AS AT BE BY DO DR IF IN IS IT MR MS MY NO OF OK ON OR SO TO UP US WE
  AID ALL AND ANY ARE BOX BUT CAN DID DUE EXT FAX FEE FOR GOT HAD HAS ITS MRS NEW NOT NOW ONE OUR OUT
  PAY PER QTY REF SEE TAG TEL THE TOO USE VIA WAS YET YOU
  JAN FEB MAR APR MAY JUN JUL AUG SEP OCT NOV DEC EUR GBP USD
  """

// Words with only symbols between them are prose if they go on for this many bytes with no digit.
// Searching further would read "sn:x:sn:x:…" to its end again at each label.
const max_search_for_digit = 64

// Reads anything with a digit in it, or a letter by itself. This is the last resort for digits,
// since spelling them out can be clumsy but is never wrong.
pub fn read_unannounced(edit text: Scanner, context: Context) -> Text? {
  claim if result is some(found) { old text.rest == found + text.rest }
  claim if result is some(found) {
    fidelity.is_faithful_prose(text.passed(old text), [:serial(found)])
  }

  // The SN of "HA200/SN 1550" is a label, unless all of that is a labeled serial's further group.
  serial = try read_joined_until(edit text, (ahead, so_far) => {
    not context.serial.is_among_serials
      and labels.is_at_slash_and_label(ahead, context)
      and has_digit(so_far)
  })

  is_letter =
    serial.size == 1 and serial is not "a" | "A" | "i" | "I" and not is_at_apostrophe(text)
  if has_digit(serial) or is_letter { serial } else { none }
}

// Returns whether a word with a digit is next, or a word in capitals and then one with a digit.
pub fn is_at_likely_serial(text: Scanner) -> Bool {
  var ahead = copy text
  first = read_next_word(edit ahead)
  is_capitals = not first.char_list().any(unicode.is_lower)
  has_digit(first) or (is_capitals and has_digit(read_next_word(edit ahead)))
}

fn read_next_word(edit text: Scanner) -> Text {
  text.skip_blanks()
  var word = read_joined(edit text) else return ""
  while word.size <= max_search_for_digit and not text.is_at(c => c is ',' | ';') {
    word.add(text.attempt(read_symbols_and_more) else break)
  }

  word
}

// Reads letters and digits, with the dashes and such that join them, as in "HA-0012/B".
fn read_joined(edit text: Scanner) -> Text? {
  claim if result is not none { text.rest.size < old text.rest.size }
  claim if result is some(found) { old text.rest == found + text.rest }

  read_joined_until(edit text, (_, _) => false)
}

fn read_joined_until(edit text: Scanner, ends_here: fn(Scanner, Str) -> Bool) -> Text? {
  claim if result is not none { text.rest.size < old text.rest.size }
  claim if result is some(found) { old text.rest == found + text.rest }

  var joined = text.run(is_alphanumeric)
  if joined.is_empty() { return none }
  while text.peek() is some(joint) and joint is '-' | '/' | '_' | '.' | ',' | ':' {
    if ends_here(text, joined) { break }

    // Punctuation only joins digits, since a writer may leave out the space after it.
    is_after_digit = joined.bytes.last() is some('0'..='9')
    is_joined = if joint is '.' | ',' | ':' {
      is_after_digit and text.skip_before("{joint}", c => c.is_digit())
    } else {
      text.skip_before("{joint}", is_alphanumeric)
    }

    if not is_joined { break }
    joined.add("{joint}{text.run(is_alphanumeric)}")
  }

  joined
}

// Symbols with nothing after them, such as a full stop, belong to the sentence.
fn read_symbols_and_more(edit text: Scanner) -> Text? {
  claim if result is some(found) { old text.rest == found + text.rest }

  symbols = text.symbols()
  symbols + try read_joined(edit text)
}

fn has_digit(text: Str) -> Bool { text.bytes.any(byte => byte.is_digit()) }

// The I of "I'll" isn't a letter to be spelled.
fn is_at_apostrophe(text: Scanner) -> Bool {
  var ahead = text
  ahead.skip_before("'", unicode.is_letter)
}
