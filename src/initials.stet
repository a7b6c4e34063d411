// Finds the full stop of a name that stands between a label and its serial number.

import unicode
import ./context { Context }
import ./cues/verbs
import ./scanner { Scanner }

// Returns whether such a stop is next, as in "the serial number for Ann B. Lee is 1550".
pub fn is_at_stop(text: Scanner, context: Context) -> Bool {
  var ahead = copy text
  past_name = context.serial.waiting.stage_past_name()
  if past_name is :absent or not ahead.skip(".") { return false }
  written = match context.previous {
    :word(letters) | :serial(letters) => letters
    else => return false
  }

  last = text.previous() else return false
  is_short = (unicode.is_upper(last) and is_initials(written))
    or (unicode.is_letter(last) and is_title(written))

  // The B of "serial number B." may be the serial, and a later clause may be about something else.
  is_doubtful = context.serial.stage is :just_given or past_name is :mentioned
  is_short and (not is_doubtful or name_leads_to_value(ahead))
}

// Straight after a label, "J.P" and "J.-P" are each read as one serial number.
fn is_initials(written: Str) -> Bool {
  written.replace(".-", ".")
    .split('.')
    .all(part => part.char_list() is [c] and unicode.is_letter(c))
}

fn is_title(written: Str) -> Bool { written.lower_ascii() is "st" | "prof" | "jr" | "sr" }

// Returns whether only the rest of a name comes before a verb, a colon, a digit or a further stop.
fn name_leads_to_value(text: Scanner) -> Bool {
  var ahead = copy text
  loop {
    _ = ahead.run(c => c is ' ' | '-' | ',' | ')' | ']')
    if ahead.is_at(c => c.is_digit() or c is ':' | '.') { return true }
    is_name = ahead.is_at(unicode.is_upper)
    word = ahead.word() else return false
    if verbs.leads(word, :after_name) { return true }
    if not is_name { return false }
  }
}
