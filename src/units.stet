// Looks ahead for a unit, which shows that the digits before it count something.

import ./scanner { Scanner }

// Of the units that "business" or "working" may begin, only days count.
pub fn is_at_unit(text: Scanner) -> Bool {
  var ahead = copy text
  ahead.skip_spaces()
  if ahead.skip_word(["business", "working"]) { return ahead.next_word() == "days" }
  ahead.skip("%")
    or ahead.skip_word(["minutes", "hours", "days", "weeks", "months", "years", "percent"])
}

// Two small, rising numbers already look like a range, so any word may follow "business" or
// "working", as in "3-5 working weeks".
pub fn is_at_unit_of_range(text: Scanner) -> Bool {
  is_at_unit(text) or text.next_word() is some("business" | "working")
}

// Returns the first digits of a count such as "24 hours" or "3-5 days", if one is next.
pub fn count_ahead(text: Scanner) -> Text? {
  var ahead = copy text
  digits = ahead.digits()
  if ahead.skip_before("-", c => c.is_digit()) { _ = ahead.digits() }
  if digits.is_empty() or not is_at_unit(ahead) { none } else { digits }
}
