// Reads and says prices, such as $1,250.50, 15 EUR and the end of "it costs 49.99".

import unicode
import ./context { Context }
import ./conventions { Currency }
import ./neighbors
import ./notation
import ./numbers { Joint, Quantity }
import ./numerals { Count }
import ./scanner { Scanner }
import ./script { Line }
import ./units

pub type Cents = Int where 0 <= it <= 99

// One with no currency is said as a plain decimal.
pub data Price { currency: Currency?, whole: Count, cents: Cents }

pub fn read_price(edit text: Scanner, context: Context) -> Price? {
  claim if result is not none { text.rest.size < old text.rest.size }
  claim if result is some(price) { notation.is_price(text.passed(old text), price) }

  has_pound_sign = text.rest.starts_with("£")
  before = text.attempt(read_sign_or_code)
  is_spaced = before is not none and text.skip(" ")
  spec from = text
  joint: Joint = if is_at_spaced_amount(text, before, context) { :space } else { :comma }
  (whole, cents) = try read_amount(edit text, joint)
  if has_pound_sign and cents is not none { skip_pence_sign(edit text) }
  spec to = text
  if is_at_scale(text) { return none }

  var after = text.attempt(read_currency_after)
  is_likely_price = before is not none or cents is not none or context.expects_price()
  if after is none and not is_spaced {
    after =
      text.attempt(ahead => read_currency_between(edit ahead, before, is_likely_price, context))
  }

  if before is some(first) and after is some(second) and first != second { return none }
  currency = before else after
  if currency is none
      and (cents is none or not context.expects_price() or may_have_other_unit(text)) {
    return none
  }

  price = Price {
    currency: currency else context.setting.default_currency,
    whole,
    cents: cents else 0,
  }

  prove notation.is_price(text.passed(old text), price) by {
    notation.price_of_parts(from.passed(old text), to.passed(from), text.passed(to), price)
  }

  price
}

pub fn is_at_price(text: Scanner, context: Context) -> Bool {
  var ahead = copy text
  read_price(edit ahead, context) is not none
}

// Its cents show that "$1 250.00" is one amount, which "$5 312 batteries" isn't.
fn is_at_spaced_amount(text: Scanner, before: Currency?, context: Context) -> Bool {
  if before is none and not context.expects_price() { return false }
  var ahead = copy text
  if read_amount(edit ahead, :space) is none or units.is_at_unit(ahead) { return false }
  if before is not none or ahead.since(text.rest).has(',') { return true }

  // In "pay 2 150.00 EUR bills", the 2 counts the bills.
  _ = ahead.attempt(read_currency_after)
  not may_have_other_unit(ahead)
}

// Returns whether this is a price although it stands where a serial number could. Straight after a
// label it needs cents, since the EUR of "serial 1550 EUR" may be a further group.
pub fn is_at_sure_price(text: Scanner, context: Context) -> Bool {
  var ahead = copy text
  (_, cents) = read_amount(edit ahead, :comma) else return false
  ahead.peek() == ' '
    and is_at_currency(ahead)
    and (cents is not none or not context.serial.is_among_serials)
}

pub fn is_at_scale(text: Scanner) -> Bool {
  text.next_word() is some("thousand" | "million" | "billion")
}

// Returns whether a slash and two letters are next, as in "$50/mo", and no digit is joined to them.
pub fn is_at_short_rate(text: Scanner) -> Bool {
  var ahead = copy text
  if not ahead.skip("/") or ahead.run(unicode.is_letter).char_count() != 2 { return false }
  _ = ahead.run(c => unicode.is_letter(c) or c is '-' | '/' | '_')
  not ahead.is_at(c => c.is_digit())
}

// The cents are none if they weren't written. They may follow a comma, as in €12,50.
pub fn read_amount(edit text: Scanner, joint: Joint) -> (Count, Cents?)? {
  claim text.follows(old text)
  claim if result is some((whole, cents)) {
    notation.is_amount(text.passed(old text), whole, cents else 0, joint.mark[0])
  }

  quantity = try numbers.read_quantity(edit text, joint)
  has_comma = quantity.places.is_empty() and text.skip_before(",", c => c.is_digit())
  places = if has_comma { text.digits() } else { quantity.places }
  if places.is_empty() and joint is :comma { return (quantity.whole, none) }
  if places.size != 2 { return none }
  hundredths = try Cents.of(try places.to_int())
  proof notation.short_digits(places, hundredths)
  (quantity.whole, hundredths)
}

// Moves past the p of "£1.50p", but not that of "£1.50pounds".
fn skip_pence_sign(edit text: Scanner) {
  var ahead = copy text
  if (ahead.skip("p") or ahead.skip("P")) and not ahead.is_at(unicode.is_letter) { text = ahead }
}

pub fn read_sign(edit text: Scanner) -> Currency? {
  claim if result is some(found) { old text.rest == found.sign + text.rest }

  for currency in Currency.all {
    if text.skip(currency.sign) { return currency }
  }

  none
}

pub fn read_sign_or_code(edit text: Scanner) -> Currency? {
  claim text.follows(old text)
  claim if result is some(found) { notation.names_currency(text.passed(old text), found) }

  if text.attempt(read_sign) is some(currency) { return currency }
  word = try text.word()
  Currency.all.first_where(currency => currency.code == word)
}

pub fn is_at_currency(text: Scanner) -> Bool {
  var ahead = copy text
  read_currency_after(edit ahead) is not none
}

fn read_currency_after(edit text: Scanner) -> Currency? {
  claim text.follows(old text)
  claim if result is some(found) { notation.is_currency(text.passed(old text), found) }

  is_apart = text.skip(" ")
  for currency in Currency.all {
    if text.skip_word([currency.name, currency.unit]) { return currency }
  }

  // In "2 $20 coupons", the sign belongs to the next number, and in "20€ 2 days ago" it doesn't.
  currency = try read_sign_or_code(edit text)
  var ahead = copy text
  if is_apart { _ = ahead.skip(" ") or ahead.skip(".") }
  if ahead.is_at(c => c.is_digit()) { none } else { currency }
}

// Reads a currency that has a space on each side, if the number after it can't be a price, as in
// "50 EUR 3 days ago", or only the one before it looks like one, as in "12.50 EUR 3 times".
fn read_currency_between(
  edit text: Scanner,
  before: Currency?,
  is_likely_price: Bool,
  context: Context,
) -> Currency? {
  claim text.follows(old text)
  claim if result is some(found) { notation.is_currency(text.passed(old text), found) }

  has_tab_before = text.is_at_tab()
  if not text.skip(" ") { return none }
  currency = try read_sign_or_code(edit text)
  var ahead = copy text
  if (before is some(first) and first != currency) or not ahead.skip(" ") { return none }
  if units.count_ahead(ahead) is not none or neighbors.is_at_date_or_time(ahead, context) {
    return currency
  }

  // A tab on one side leaves the currency in the other side's column.
  if has_tab_before != text.is_at_tab() {
    return if has_tab_before { none } else { currency }
  }

  if not is_likely_price or read_amount(edit ahead, :comma) is some((_, some(_))) {
    none
  } else {
    currency
  }
}

// "The total is 2.50 hours" isn't a price, and "the total is 2.50 plus tax" is.
fn may_have_other_unit(text: Scanner) -> Bool {
  if text.rest.trim_start().starts_with("%") { return true }
  word = text.next_word() else return false
  word is not "and" | "or" | "but" | "for" | "plus" | "with" | "including" | "each" | "per" | "if"
    | "to" | "in" | "on" | "by" | "at" | "is" | "was" | "has" | "will"
}

pub spec fn explanation(price: Price) -> [Text] {
  if price.currency is none { return numerals.explanation(price.whole) }
  numerals.explanation(price.whole) + numerals.explanation(price.cents)
}

pub fn say(price: Price) -> List<Line> {
  claim script.aside_words(result) == explanation(price)

  Price { whole, cents, .. } = price
  currency =
    price.currency else return numbers.say(:cardinal(Quantity { whole, places: cents.zero_pad(2) }))
  whole_part = say_units(whole, currency.unit, currency.name)
  if cents == 0 { return whole_part }
  fraction = say_units(cents, currency.cent, currency.cents)
  if whole == 0 { fraction } else { whole_part + [Line.say("and")] + fraction }
}

fn say_units(count: Count, singular: Str, plural: Str) -> List<Line> {
  claim script.aside_words(result) == numerals.explanation(count)

  said = numerals.numerals(count)
  unit = if count == 1 { singular } else { plural }
  numerals.say(said) + [Line.say(unit)] + numerals.clarify(said, "{count}")
}
