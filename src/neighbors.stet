// Looks ahead for the next value, so that a reader can leave its first digits alone.

import ./context { Context }
import ./dates
import ./scanner { Scanner }
import ./times

// Returns whether the digits here begin a date, a time, or a range of them such as "9-5pm".
pub fn is_at_date_or_time(text: Scanner, context: Context) -> Bool {
  var ahead = copy text
  digits = ahead.digits()
  if ahead.skip("-") {
    if digits.size <= 2 and is_at_one(ahead, context) { return true }
  } else if ahead.skip(" ") and dates.read_date(edit ahead, context) is some(date) {
    if date.day is not none { return false }  // The month of "12 March 4" has a day without them.
  }

  is_at_one(text, context)
}

fn is_at_one(text: Scanner, context: Context) -> Bool {
  var ahead = copy text
  ahead.attempt(date => dates.read_date(edit date, context)) is not none
    or ahead.attempt(times.read_time) is not none
}
