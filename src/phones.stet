// Reads and says phone numbers, such as (555) 010-0199 and +44 20 7946 0958.

import ./context { Context }
import ./neighbors
import ./notation
import ./prices
import ./scanner { Scanner }
import ./script { Line }
import ./spelling
import ./units

// `groups` has the digits as they were grouped in writing.
pub data Phone { has_plus: Bool, groups: List<Text> }

// The shortest local number, a whole national one, and the longest that E.164 allows.
const local_digits = 7
const national_digits = 10
const max_digits = 15

pub fn read_phone(edit text: Scanner, context: Context) -> Phone? {
  claim if result is not none { text.rest.size < old text.rest.size }
  claim if result is some(phone) { notation.is_phone(text.passed(old text), phone) }

  start = text.rest
  (has_plus, first) = try read_first_group(edit text)
  groups = read_groups(edit text, first, context)
  written = text.since(start)

  digits = written.bytes.count(byte => byte.is_digit())
  if digits > max_digits { return none }
  is_phone = if digits < local_digits {
    not has_plus and written.size == digits and context.expects_short_phone(digits)
  } else {
    has_plus or context.phoning.is_mentioned or looks_like_phone(written, groups)
  }

  if not is_phone { return none }

  // These digits may be another serial number, whose dashes have to be spoken.
  if context.serial.stage is not :absent and not context.phoning.is_since_label {
    if not text.is_at_end_of_number() or may_be_serial(has_plus, written, context) { return none }
  }

  Phone { has_plus, groups }
}

// Reads all of a field's value, which is known to be a phone number, so it may be as short as 911.
pub fn parse(value: Str) -> Phone? {
  claim if result is some(phone) { notation.is_phone(value, phone) }

  var text = Scanner.verbatim(value)
  skip_layout(edit text)
  has_plus = text.skip("+")
  skip_layout(edit text)

  var groups = List<Text>(), digits = 0
  while not text.rest.is_empty() {
    invariant notation.without_layout(value)
      == (if has_plus { "+" } else { "" })
        + notation.joined(groups)
        + notation.without_layout(text.rest)

    group = text.digits()
    if group.is_empty() or group.size > max_digits - digits { return none }
    digits += group.size
    groups.push(group)
    skip_layout(edit text)
  }

  if digits >= 3 { Phone { has_plus, groups } } else { none }
}

fn skip_layout(edit text: Scanner) {
  claim notation.without_layout(text.rest) == notation.without_layout(old text.rest)

  _ = text.run(c => c is ' ' | '-' | '.' | '(' | ')')
}

// Decides for digits that would be a phone number if the sentence hadn't mentioned a serial.
fn may_be_serial(has_plus: Bool, written: Str, context: Context) -> Bool {
  if context.serial.is_expected() {
    // An "is" or a colon further on may lead to either, as in "quote your serial to us: +44 20 …".
    // With no dash or dot to lose, every character is heard whichever it is.
    context.serial.is_among_serials or not has_plus or written.has('-') or written.has('.')
  } else if context.serial.is_among_serials {
    // In "serial 0012 (+44 20 7946 0958)", the bracket sets it apart from the serial's groups.
    not (has_plus and context.previous is :pause(:group))
  } else {
    not (has_plus or written.has('(') or context.previous is :word("at" | "on"))
  }
}

// Other digits with dashes in them are left to be spelled as a serial number, dashes and all.
fn looks_like_phone(written: Str, groups: [Text]) -> Bool {
  (written.contains(" ") and not written.contains("."))
    or written.contains("(")
    or groups.map(group => group.size) is [3, 3, 4] | [1, 3, 3, 4]
}

// Returns whether it has a plus, which may be inside its brackets, and its digits.
fn read_first_group(edit text: Scanner) -> (Bool, Text)? {
  claim if result is not none { text.rest.size < old text.rest.size }
  claim text.follows(old text)
  claim if result is some((has_plus, digits)) {
    spelling.is_digits(digits)
      and notation.without_layout(text.passed(old text))
        == (if has_plus { "+" } else { "" }) + digits
  }

  if not text.skip("(+") { return (text.skip("+"), try read_group(edit text)) }
  code = text.digits()
  if code.is_empty() or not text.skip(")") { return none }
  prove text.passed(old text) == "(+" + code + ")"
  (true, code)
}

// Reads those that follow `first`, and returns them all.
fn read_groups(edit text: Scanner, first: Str, context: Context) -> List<Text> {
  proved require spelling.is_digits(first)
  claim text.follows(old text) and has_only_digits(result)
  claim first.bytes + notation.without_layout(text.passed(old text)) == notation.joined(result)

  var groups: List<Text> = [first]
  var so_far = SoFar { digits: first.size, last_size: first.size, is_after_space: true }
  while so_far.digits <= max_digits {
    invariant text.follows(old text) and has_only_digits(groups)
    invariant first.bytes + notation.without_layout(text.passed(old text))
      == notation.joined(groups)

    is_space = text.peek() == ' '
    if is_space and not goes_on(text, so_far, context) { break }
    group = text.attempt(read_next_group) else break
    so_far = SoFar {
      digits: so_far.digits + group.size,
      last_size: group.size,
      is_after_space: is_space,
    }

    groups.push(group)
  }

  groups
}

fn read_next_group(edit text: Scanner) -> Text? {
  claim text.follows(old text)
  claim if result is some(found) {
    spelling.is_digits(found) and notation.without_layout(text.passed(old text)) == found
  }

  _ = text.skip(" ") or text.skip("-") or text.skip(".")
  read_group(edit text)
}

// How many digits have been read, how many the last group had, and whether a space came before it.
data SoFar { digits: Size, last_size: Size, is_after_space: Bool }

// Returns whether the number goes on after the space that's next.
fn goes_on(text: Scanner, so_far: SoFar, context: Context) -> Bool {
  var ahead = copy text
  if not ahead.skip(" ") or is_at_other_value(ahead, context) { return false }
  group = read_group(edit ahead) else return false
  is_joined = ahead.is_at(c => c is '-' | '.') or ahead.previous() == ')'
  is_whole = ahead.is_at_end_of_number()
  if not (is_joined or is_whole) { return false }
  if group.size > max_digits - so_far.digits { return false }
  if so_far.digits < local_digits { return true }

  // "020-7946 0958" goes on, and "555-0199 312 batteries" doesn't.
  is_short = so_far.digits < national_digits
  if not so_far.is_after_space {
    return is_short and is_whole and group.size >= so_far.last_size
  }

  if is_short or group.size >= 3 { return true }

  // A digit or two more may count what follows, unless the number is written in pairs.
  is_pair = group.size == 2 and so_far.last_size == 2
  is_whole and (is_pair or not is_at_something_to_count(ahead))
}

fn is_at_something_to_count(text: Scanner) -> Bool {
  var ahead = copy text
  ahead.skip_spaces()
  ahead.is_at(c => c is not '0'..='9' | '.' | ',' | ';' | '!' | '?' | ')' | '\n')
}

fn is_at_other_value(text: Scanner, context: Context) -> Bool {
  // A longer group is the phone number's, as in "call 555 010 0199 working days".
  is_count = units.count_ahead(text) is some(count) and (count.size <= 2 or count == "365")
  is_count or neighbors.is_at_date_or_time(text, context) or prices.is_at_price(text, context)
}

fn read_group(edit text: Scanner) -> Text? {
  claim text.follows(old text)
  claim if result is some(found) {
    spelling.is_digits(found) and notation.without_layout(text.passed(old text)) == found
  }

  is_bracketed = text.skip("(")
  digits = text.digits()
  if digits.is_empty() or (is_bracketed and not text.skip(")")) { none } else { digits }
}

// What a listener has to hear, to dial the number.
pub spec fn words_to_dial(phone: Phone) -> [Text] {
  plus: List<Text> = if phone.has_plus { ["plus"] } else { [] }
  plus + phone.groups.flat_map(group => spelling.digit_names(group))
}

pub spec fn has_only_digits(groups: [Text]) -> Bool {
  every group in groups { spelling.is_digits(group) }
}

pub fn say(phone: Phone) -> List<Line> {
  claim if has_only_digits(phone.groups) {
    script.words_said(result, :first) == words_to_dial(phone)
  }

  start: List<Line> = if phone.has_plus { [:pause(:group), :say("plus")] } else { [:pause(:group)] }
  start + phone.groups.flat_map(group => say_group(group))
}

fn say_group(digits: Str) -> List<Line> {
  claim if spelling.is_digits(digits) {
    script.words_said(result, :first) == spelling.digit_names(digits)
  }

  spelling.character_words(digits).map(word => Line.say(word)) + [Line.pause(:group)]
}
