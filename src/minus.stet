// Decides whether a hyphen is a minus. Without one, a credit is heard as a debt.

import ./borders
import ./context { Context }
import ./conventions { is_currency_sign }
import ./money_clues
import ./prices
import ./scanner { Scanner }
import ./serials

pub type Minus =
  // "-5", "-.5" or "-$5". The minus is a word like any other, so a word such as "fee" doesn't lead
  // past it, and "the fee is -15.50" has a plain decimal.
  | of_number
  // Any other minus on a price, as in "-EUR 15" or "'-15.50'". The price is read with it, so a word
  // such as "fee" still leads to that.
  | of_price

pub fn find(text: Scanner, context: Context) -> Minus? {
  var after = copy text
  if not after.skip("-") { return none }
  border = borders.before(text)
  if border.may_begin_number() and is_at_number(after, context) { return :of_number }
  if border.may_begin_credit() and is_at_credit(after, context) { return :of_price }
  none
}

fn is_at_number(text: Scanner, context: Context) -> Bool {
  if text.rest.starts_with("..") { return false }
  if not text.is_at(c => c.is_digit() or c == '.' or is_currency_sign(c)) { return false }

  // A hyphen between a label and its serial number is punctuation, but a price keeps its sign.
  context.serial.stage is not :next or prices.is_at_price(text, context)
}

fn is_at_credit(text: Scanner, context: Context) -> Bool {
  is_money = money_clues.is_at_currency_and_digits(text)
    or money_clues.is_at_digits_of_money(text, context)
    or prices.is_at_price(text, context)
  if not is_money { return false }

  // "Serial number -EUR 1550" has nothing to show that it isn't a serial.
  money_clues.has_cents(text)
    or context.money.is_in_reach()
    or not serials.is_at_announced(text, context.past_minus())
}
