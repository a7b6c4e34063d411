// Decides whether a hyphen or a dot could begin a number, from what stands straight before it.

import ./conventions { is_currency_sign }
import ./scanner { Scanner, is_alphanumeric }

pub type Border =
  // White space, the text's start, or a mark that leads up to a value: "at -5", "(-5)" and "x=-5".
  | gap
  // "$-5" and "$.50", but also the end of a price, as in "50€-EUR 60".
  | currency_sign
  // What a hyphen may join to a price: "Repair-$50", "Misc.-$50", "(left)-$50" and "Repair--$50".
  | joined
  // Any other mark, as in "'-$5'", "**-$5**", "$20,-$5" and "Total....-$5".
  | other_mark

pub fn before(text: Scanner) -> Border {
  match text.previous() else ' ' {
    ' ' | '\n' | '(' | '[' | '"' | ':' | '=' => :gap
    '-' | ')' | ']' | '%' => :joined
    '.' => if text.before().ends_with("..") { :other_mark } else { :joined }
    last if is_currency_sign(last) => :currency_sign
    last => if is_alphanumeric(last) { :joined } else { :other_mark }
  }
}

// Straight after a word, a hyphen or a dot is punctuation.
pub fn Border.may_begin_number(self) -> Bool { self is :gap | :currency_sign }

// A price is surer than a bare number, so its minus counts after more marks. But a sign before it
// is the end of another price.
pub fn Border.may_begin_credit(self) -> Bool { self is :gap | :other_mark }
