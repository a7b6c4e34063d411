// Says how each kind of value may be written, for the claims of the readers. Each of these
// accounts for all of a text, so a reader that met one can't have passed over anything else.

import unicode { lowered }
import ./numbers { Number, Quantity }
import ./phones { Phone }

pub spec fn without_commas(text: [u8]) -> [u8] { text.filter(byte => byte != ',') }

// Says that `text` is 1,250.05, for a `whole` of 1250 and the `places` "05".
pub spec fn is_quantity(text: [u8], whole: Int, places: [u8]) -> Bool {
  if places.is_empty() { return without_commas(text) == signed_decimal(whole) }
  (whole == 0 and text == "." + places)
    or (text.ends_with("." + places)
      and without_commas(text[..text.size - places.size - 1]) == signed_decimal(whole))
}

pub spec fn is_ordinal_ending(text: [u8]) -> Bool {
  word = lowered(text)
  word == "st" or word == "nd" or word == "rd" or word == "th"
}

pub spec fn is_number(text: [u8], number: Number) -> Bool {
  match number {
    :cardinal(Quantity { whole, places }) => is_quantity(text, whole, places)
    :ordinal(count) => is_nth(text, signed_decimal(count))
  }
}

// The ending may be left out, as in "March 3-5".
pub spec fn is_nth(text: [u8], digits: [u8]) -> Bool {
  text == digits or (text.starts_with(digits) and is_ordinal_ending(text[digits.size..]))
}

pub spec fn without_layout(text: [u8]) -> [u8] {
  text.filter(byte => byte is not ' ' | '-' | '.' | '(' | ')')
}

pub spec fn joined(groups: [Text]) -> [u8] { groups.flat_map(group => group.bytes) }

pub spec fn is_phone(text: [u8], phone: Phone) -> Bool {
  phones.has_only_digits(phone.groups)
    and without_layout(text) == (if phone.has_plus { "+" } else { "" }) + joined(phone.groups)
}
