// Finds the minus on the front of a price, since without it a credit is heard as a debt.

import ./context { Context }
import ./conventions { is_currency_sign }
import ./prices
import ./scanner { Scanner, is_alphanumeric }
import ./serials

pub fn is_at_minus(text: Scanner, context: Context) -> Bool {
  var ahead = copy text
  if not ahead.skip("-") or joins_what_came_before(text) { return false }
  price = prices.price_ahead(ahead, context) else return false

  // "Serial number -EUR 1550" has nothing to show that it isn't a serial.
  price.has_cents
    or context.money.is_in_reach()
    or not serials.is_at_announced(ahead, context.past_minus())
}

// Decides for a hyphen such as that of "Repair-$50", "Misc.-$50", "50€-EUR 60" or "Repair--$50".
fn joins_what_came_before(text: Scanner) -> Bool {
  var before = text.before()
  last = before.next_back() else return false
  if last == '.' { return before.next_back() != '.' }  // A row of dots leads up to an amount.
  is_alphanumeric(last) or is_currency_sign(last) or last is '-' | ')' | ']' | '%'
}
