// Looks for clues that some digits are money. `prices.read_price` only takes what it can say as one
// price, but "US$5", "$1.239" and "2 million euros" still need their minus and their column's
// pause.

import unicode
import ./context { Context }
import ./conventions { is_currency_sign }
import ./prices
import ./scanner { Scanner }
import ./units

// Returns whether a currency is next, and then any digits at all.
pub fn is_at_currency_and_digits(text: Scanner) -> Bool {
  var ahead = copy text
  skip_currency(edit ahead) and ahead.is_at_decimal()
}

// Returns whether digits are next, and a currency follows them or they have a fee's cents. Unlike a
// price, they may have a "million", or any word after them but a unit.
pub fn is_at_digits_of_money(text: Scanner, context: Context) -> Bool {
  if not text.is_at_decimal() { return false }
  var ahead = copy text
  is_fee = skip_amount(edit ahead) and context.money.is_in_reach()
  if prices.is_at_scale(ahead) {
    ahead.skip_spaces()
    _ = ahead.word()
  }

  prices.is_at_currency(ahead) or (is_fee and not units.is_at_unit(ahead))
}

// Returns whether an amount with cents is next, past any currency.
pub fn has_cents(text: Scanner) -> Bool {
  var ahead = copy text
  _ = skip_currency(edit ahead)
  skip_amount(edit ahead)
}

// Returns whether it had cents. Unlike a price's, its thousands may always be grouped by spaces,
// and it may have any number of places.
fn skip_amount(edit text: Scanner) -> Bool {
  amount = text.attempt(ahead => prices.read_amount(edit ahead, :space))
    else text.attempt(ahead => prices.read_amount(edit ahead, :comma))
  if amount is none { _ = text.run(c => c.is_digit() or c is ',' | '.') }
  amount is some((_, some(_)))
}

// Unlike a price's, this currency may have a country before it, and many spaces after it.
fn skip_currency(edit text: Scanner) -> Bool {
  skip_country(edit text)
  if text.attempt(prices.read_sign_or_code) is none { return false }
  text.skip_spaces()
  true
}

// Moves past the letters that say whose sign comes next, as in "CA$" or "U.S. $".
fn skip_country(edit text: Scanner) {
  var ahead = copy text
  letters = ahead.run(c => unicode.is_letter(c) or c == '.').replace(".", "")
  is_us = letters.lower_ascii() is "us" | "usd"
  if is_us { ahead.skip_spaces() }
  is_country = is_us or (1 <= letters.size <= 3 and letters == letters.upper_ascii())
  if is_country and ahead.is_at(is_currency_sign) { text = ahead }
}
