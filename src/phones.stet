// Reads and says phone numbers, such as (555) 010-0199 and +44 20 7946 0958.

import ./context { Context }
import ./neighbors
import ./notation
import ./prices
import ./scanner { Scanner }
import ./script { Line }
import ./spelling
import ./units

// `groups` has the digits as they were grouped in writing.
pub data Phone { has_plus: Bool, groups: List<Text> }

// The shortest local number, a whole national one, and the longest that E.164 allows.
const local_digits = 7
const national_digits = 10
const max_digits = 15

pub fn read_phone(edit text: Scanner, context: Context) -> Phone? {
  claim if result is not none { text.rest.size < old text.rest.size }
  claim if result is some(phone) { notation.is_phone(text.passed(old text), phone) }

  has_plus = text.skip("+")
  start = text.rest
  spec after_plus = text
  groups = try read_groups(edit text, context)
  written = text.since(start)
  prove notation.is_phone(text.passed(old text), Phone { has_plus, groups }) by {
    scanner.passed_in_two(old text, after_plus, text)
  }

  digits = written.bytes.count(byte => byte.is_digit())
  if digits > max_digits { return none }
  is_phone = if digits < local_digits {
    not has_plus and written.size == digits and context.expects_short_phone(digits)
  } else {
    has_plus or context.is_about_phoning or looks_like_phone(written, groups)
  }

  if not is_phone { return none }

  // These digits may be another serial number, whose dashes have to be spoken.
  if context.serial is not :absent and not context.is_phoning_since_serial {
    if not text.is_at_end_of_number() or may_be_serial(has_plus, written, context) { return none }
  }

  Phone { has_plus, groups }
}

// Decides for digits that would be a phone number if the sentence hadn't mentioned a serial.
fn may_be_serial(has_plus: Bool, written: Str, context: Context) -> Bool {
  if context.expects_serial() {
    // An "is" or a colon further on may lead to either, as in "quote your serial to us: +44 20 …".
    // With no dash or dot to lose, every character is heard whichever it is.
    context.is_among_serials or not has_plus or written.has('-') or written.has('.')
  } else if context.is_among_serials {
    // In "serial 0012 (+44 20 7946 0958)", the bracket sets it apart from the serial's groups.
    not (has_plus and context.previous is :pause(:group))
  } else {
    not (has_plus or written.has('(') or context.previous is :word("at" | "on"))
  }
}

// Other digits with dashes in them are left to be spelled as a serial number, dashes and all.
fn looks_like_phone(written: Str, groups: [Text]) -> Bool {
  (written.contains(" ") and not written.contains("."))
    or written.contains("(")
    or groups.map(group => group.size) is [3, 3, 4] | [1, 3, 3, 4]
}

fn read_groups(edit text: Scanner, context: Context) -> List<Text>? {
  claim text.follows(old text)
  claim if result is some(found) {
    has_only_digits(found)
      and notation.without_layout(text.passed(old text)) == notation.joined(found)
  }

  var groups: List<Text> = [try read_group(edit text)]
  var digits = groups[0].size, is_after_space = true
  while digits <= max_digits {
    invariant text.follows(old text) and has_only_digits(groups)
    invariant notation.without_layout(text.passed(old text)) == notation.joined(groups)

    is_space = text.peek() == ' '

    // The 24 of "555-0199 24 hours a day" isn't part of the number.
    if is_space and not is_after_space and digits >= local_digits { break }
    if is_space and not goes_on(text, digits, context) { break }
    group = text.attempt(read_next_group) else break
    digits += group.size
    is_after_space = is_space
    groups.push(group)
  }

  groups
}

fn read_next_group(edit text: Scanner) -> Text? {
  claim text.follows(old text)
  claim if result is some(found) {
    spelling.is_digits(found) and notation.without_layout(text.passed(old text)) == found
  }

  _ = text.skip(" ") or text.skip("-") or text.skip(".")
  read_group(edit text)
}

// Returns whether the number goes on after the space that's next.
fn goes_on(text: Scanner, digits_so_far: Size, context: Context) -> Bool {
  var ahead = copy text
  if not ahead.skip(" ") or is_at_other_value(ahead, context) { return false }
  group = read_group(edit ahead) else return false
  is_joined = ahead.is_at(c => c is '-' | '.') or ahead.previous() == ')'
  if not (is_joined or ahead.is_at_end_of_number()) { return false }
  if digits_so_far + group.size > max_digits { return false }
  digits_so_far < national_digits or group.size >= 3
}

fn is_at_other_value(text: Scanner, context: Context) -> Bool {
  // A longer group is the phone number's, as in "call 555 010 0199 working days".
  is_count = units.count_ahead(text) is some(count) and (count.size <= 2 or count == "365")
  var ahead = copy text
  is_count
    or neighbors.is_at_date_or_time(text, context)
    or prices.read_price(edit ahead, context) is not none
}

fn read_group(edit text: Scanner) -> Text? {
  claim text.follows(old text)
  claim if result is some(found) {
    spelling.is_digits(found) and notation.without_layout(text.passed(old text)) == found
  }

  is_bracketed = text.skip("(")
  digits = text.digits()
  if digits.is_empty() or (is_bracketed and not text.skip(")")) { none } else { digits }
}

// What a listener has to hear, to dial the number.
pub spec fn words_to_dial(phone: Phone) -> [Text] {
  plus: List<Text> = if phone.has_plus { ["plus"] } else { [] }
  plus + phone.groups.flat_map(group => spelling.digit_names(group))
}

pub spec fn has_only_digits(groups: [Text]) -> Bool {
  every group in groups { spelling.is_digits(group) }
}

pub fn say(phone: Phone) -> List<Line> {
  claim if has_only_digits(phone.groups) {
    script.words_said(result, :first) == words_to_dial(phone)
  }

  start: List<Line> = if phone.has_plus { [:pause(:group), :say("plus")] } else { [:pause(:group)] }
  start + phone.groups.flat_map(group => say_group(group))
}

fn say_group(digits: Str) -> List<Line> {
  claim if spelling.is_digits(digits) {
    script.words_said(result, :first) == spelling.digit_names(digits)
  }

  spelling.character_words(digits).map(word => Line.say(word)) + [Line.pause(:group)]
}
