// Reads the label of a serial number, such as "S/N" or "serial nos.", and writes it out.

import unicode
import ./context { Context }
import ./cues/verbs
import ./fidelity
import ./item { Item }
import ./scanner { Scanner, is_alphanumeric }
import ./serials

// Reads a word that belongs to a label. Such a word may touch the number, as in "S/N:0012" or
// "serial no.0012", and mustn't be spelled with it.
pub fn read_label(edit text: Scanner, context: Context) -> List<Item>? {
  claim if result is not none { text.rest.size < old text.rest.size }
  claim text.follows(old text)
  claim if result is some(words) { fidelity.is_faithful_prose(text.passed(old text), words) }

  // Once a label is complete, letters such as SN, NO or IS are the start of the number itself.
  // But "serial number (SN):" only gives the label again.
  is_given_again = context.previous is :pause(:group) and not text.rest.starts_with("SN ")
  may_begin = not context.serial.is_expected() or is_given_again
  if may_begin and text.attempt(read_short_label) is some(words) { return words }
  var past_dots = copy text
  if read_dotted_label(edit past_dots) is some(words)
      and (may_begin or not serials.is_at_announced(text, context)) {
    text = past_dots
    return words
  }

  if is_at_dot_of_spelled_label(text, context) and text.skip(".") { return [] }
  if text.attempt(ahead => read_ser(edit ahead, context)) is some(words) { return words }
  if is_in_label(context) and text.attempt(read_noun) is some(noun) { return [:word(noun)] }
  [:word(try read_other_word(edit text, context))]
}

// Returns whether a "number" or a "no." here would finish a label.
fn is_in_label(context: Context) -> Bool {
  context.serial.stage is :next and context.previous is :word("serial" | "id")
}

pub fn is_at_short_label(text: Scanner) -> Bool {
  var ahead = copy text
  skip_short_label(edit ahead)
}

// Returns whether a slash and a label come next, and a serial number after them. Without that, the
// SN of "your aid 12/SN" may be a part of one.
pub fn is_at_slash_and_label(text: Scanner, context: Context) -> Bool {
  var ahead = copy text
  ahead.skip("/")
    and (is_at_ser(ahead) or (skip_short_label(edit ahead) and leads_to_serial(ahead, context)))
}

fn skip_short_label(edit text: Scanner) -> Bool {
  text.attempt(read_short_label) is not none or text.attempt(read_dotted_label) is not none
}

fn read_short_label(edit text: Scanner) -> List<Item>? {
  claim if result is not none { text.rest.size < old text.rest.size }
  claim text.follows(old text)
  claim if result is some(found) { fidelity.is_faithful_prose(text.passed(old text), found) }

  if not text.is_at(c => c is 's' | 'S') { return none }
  (stem, noun) = try (text.attempt(read_with_slash) else read_inflected(edit text, ["sn"]))
  if is_joined_to_more(text) { return none }
  words: List<Item> = [:word("serial"), :word(noun)]
  spec at_dot = text
  if stem == "no" { _ = text.skip(".") }
  proof fidelity.read_on_in_prose(old text, words, at_dot, [], text)
  words
}

fn read_with_slash(edit text: Scanner) -> (Text, Text)? {
  claim if result is not none { text.rest.size < old text.rest.size }
  claim text.follows(old text)
  claim if result is some((_, noun)) { fidelity.is_short_label(text.passed(old text), noun) }

  if text.word() != "s" or not text.skip("/") { return none }
  read_inflected(edit text, ["n", "no"])
}

// Reads "S.N." or "S.N", unless they're someone's initials, or the end of some such as "I.S.S.N.".
fn read_dotted_label(edit text: Scanner) -> List<Item>? {
  claim if result is not none { text.rest.size < old text.rest.size }
  claim text.follows(old text)
  claim if result is some(found) { fidelity.is_faithful_prose(text.passed(old text), found) }

  if not text.is_at(c => c is 's' | 'S') or text.is_after_initial() { return none }
  if text.word() != "s" or not text.skip(".") or text.word() != "n" { return none }
  if is_joined_to_more(text) { return none }
  words: List<Item> = [:word("serial"), :word("number")]
  spec at_dot = text
  _ = text.skip(".")
  proof fidelity.read_on_in_prose(old text, words, at_dot, [], text)
  if makes_initials_a_label(text) { words } else { none }
}

// "S.N." is spelled where "S/N" would be, and there too its last dot doesn't end the sentence.
fn is_at_dot_of_spelled_label(text: Scanner, context: Context) -> Bool {
  var ahead = copy text
  ahead.skip(".")
    and context.serial.is_expected()
    and context.previous is :serial(serial)
    and "/{serial}".ends_with("/S.N")
    and makes_initials_a_label(ahead)
}

fn makes_initials_a_label(after: Scanner) -> Bool {
  var ahead = copy after
  ahead.skip_blanks()
  ahead.is_at(c => c is ':' | '#') or serials.is_at_likely_serial(ahead)
}

// Reads the "Ser." of "Ser. No.", and leaves the noun to be read as it is after "serial".
fn read_ser(edit text: Scanner, context: Context) -> List<Item>? {
  claim if result is not none { text.rest.size < old text.rest.size }
  claim text.follows(old text)
  claim if result is some(found) { fidelity.is_faithful_prose(text.passed(old text), found) }

  var after = copy text
  if not skip_ser_and_noun(edit after) or is_part_of_serial(text, after, context) { return none }
  if text.word() != "ser" { return none }
  spec at_dot = text
  _ = text.skip(".")
  _ = text.skip("-")
  proof fidelity.read_on_in_prose(old text, [:word("serial")], at_dot, [], text)
  [:word("serial")]
}

pub fn is_at_ser(text: Scanner) -> Bool {
  var ahead = copy text
  skip_ser_and_noun(edit ahead)
}

fn skip_ser_and_noun(edit text: Scanner) -> Bool {
  if not text.rest.first_bytes(3).equals_no_case_ascii("ser") or text.word() != "ser" {
    return false
  }

  _ = text.skip(".")
  if text.skip("-") and not is_at_noun(text) { return false }
  text.skip_blanks()
  if not (text.skip("#") or text.skip_word(["no", "nos", "number", "numbers"])) { return false }
  _ = text.skip(".")
  true
}

// Where a serial number is expected, "SER#15" and "SER NO 15" may be one, and SER may be its last
// group. But to spell the SER of "SER. NO. 15" would leave the 15 with no label.
fn is_part_of_serial(label: Scanner, after: Scanner, context: Context) -> Bool {
  var ahead = copy label
  if serials.read_announced(edit ahead, context) is none { return false }
  if ahead.rest.size < after.rest.size or not leads_to_serial(after, context) { return true }
  ahead.skip(" ")
    and serials.read_announced(edit ahead, context) is not none
    and (ahead.rest.size < after.rest.size or ahead.peek() == ' ')
}

// Returns whether a label that ended here would have a serial number, past any marks and an "is".
fn leads_to_serial(text: Scanner, context: Context) -> Bool {
  var ahead = copy text, labeled = copy context
  _ = ahead.run(may_follow_label)
  if ahead.next_word() is some(word) and verbs.leads(word, :in_label) {
    _ = ahead.word()
    _ = ahead.run(may_follow_label)
  }

  labeled.hear(:word("serial"))
  serials.is_at_announced(ahead, labeled)
}

fn may_follow_label(c: Char) -> Bool {
  not is_alphanumeric(c) and c is not '.' | ',' | ';' | '!' | '?'
}

fn read_noun(edit text: Scanner) -> Text? {
  claim if result is not none { text.rest.size < old text.rest.size }
  claim text.follows(old text)
  claim if result is some(found) {
    fidelity.is_faithful_prose(text.passed(old text), [:word(found)])
  }

  (stem, noun) = try read_inflected(edit text, ["number", "no", "nr", "num"])
  if is_joined_to_more(text) or (stem == "no" and is_at_negated_word(text)) { return none }
  spec at_dot = text
  if stem != "number" { _ = text.skip(".") }
  proof fidelity.read_on_in_prose(old text, [:word(noun)], at_dot, [], text)
  noun
}

// "That serial no longer has a warranty" mustn't lose its "no".
fn is_at_negated_word(text: Scanner) -> Bool {
  text.next_word() is some(
    "longer" | "later" | "earlier" | "sooner" | "more" | "less" | "further" | "matter" | "one"
      | "doubt"
  )
}

// Reads one of the stems or its plural. Returns that stem, and "number" or "numbers".
fn read_inflected(edit text: Scanner, stems: [Str]) -> (Text, Text)? {
  claim if result is not none { text.rest.size < old text.rest.size }
  claim text.follows(old text)
  claim if result is some((found, noun)) {
    stems.has(found) and fidelity.is_inflected(text.passed(old text), found, noun)
  }

  word = try text.word()
  if word.strip_suffix("s") is some(stem) and stems.has(stem) { return (stem, "numbers") }
  if not stems.has(word) { return none }
  (word, if text.skip("(s)") or text.skip("(S)") { "numbers" } else { "number" })
}

fn read_other_word(edit text: Scanner, context: Context) -> Text? {
  claim if result is not none { text.rest.size < old text.rest.size }
  claim text.follows(old text)
  claim if result is some(found) {
    fidelity.is_faithful_prose(text.passed(old text), [:word(found)])
  }

  is_lower = text.is_at(unicode.is_lower)
  word = try text.word()
  spec at_hyphen = text
  is_label = match word {
    "serial" => text.skip("-") and is_at_noun(text)
    "id" => context.previous is :word("serial")
    else => is_lower and context.serial.is_expected() and verbs.leads(word, :in_label)
  }

  proof fidelity.read_on_in_prose(old text, [:word(word)], at_hyphen, [], text)
  if is_label and not is_joined_to_more(text) { word } else { none }
}

fn is_at_noun(text: Scanner) -> Bool {
  var ahead = copy text
  read_noun(edit ahead) is not none
}

// The SN of "SN-15" is a part of the serial number.
fn is_joined_to_more(text: Scanner) -> Bool {
  text.is_at(c => c.is_digit() or c is '-' | '/' | '_')
}
