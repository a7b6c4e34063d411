// Says how each kind of value may be written, for the claims of the readers. Each of these
// accounts for all of a text, so a reader that met one can't have passed over anything else.

part proofs/notation

import unicode { lowered }
import ./conventions { Currency, DateOrder }
import ./dates { Date, Day, Month, Year }
import ./numbers { Number, Quantity }
import ./phones { Phone }
import ./prices { Price }
import ./spelling
import ./times { Half, Time }

pub spec fn without(text: [u8], joint: u8) -> [u8] { text.filter(byte => byte != joint) }

// Says that `joint` only stands before groups of three, so that 12,50 can't be taken for 1250.
pub spec fn is_in_thousands(text: [u8], joint: u8) -> Bool {
  every at in 0..text.size {
    if text[at] == joint { (text.size - at) % 4 == 0 }
  }
}

pub spec fn is_whole(text: [u8], whole: Int, joint: u8) -> Bool {
  opaque

  without(text, joint) == signed_decimal(whole) and is_in_thousands(text, joint)
}

// Says that `text` is 1,250.05, for a `whole` of 1250, the `places` "05" and a comma as the
// `joint`.
pub spec fn is_quantity(text: [u8], whole: Int, places: [u8], joint: u8) -> Bool {
  opaque

  if places.is_empty() { return is_whole(text, whole, joint) }
  (whole == 0 and text == "." + places)
    or (text.ends_with("." + places)
      and is_whole(text[..text.size - places.size - 1], whole, joint))
}

pub spec fn is_ordinal_ending(text: [u8]) -> Bool {
  word = lowered(text)
  word == "st" or word == "nd" or word == "rd" or word == "th"
}

pub spec fn is_number(text: [u8], number: Number) -> Bool {
  match number {
    :cardinal(Quantity { whole, places }) => is_quantity(text, whole, places, ',')
    // The ending may be left out, as in "March 3-5".
    :ordinal(count) => is_nth(text, signed_decimal(count)) or is_quantity(text, count, "", ',')
  }
}

pub spec fn is_nth(text: [u8], digits: [u8]) -> Bool {
  text == digits or (text.starts_with(digits) and is_ordinal_ending(text[digits.size..]))
}

pub spec fn without_layout(text: [u8]) -> [u8] {
  text.filter(byte => byte is not ' ' | '-' | '.' | '(' | ')')
}

pub spec fn joined(groups: [Text]) -> [u8] { groups.flat_map(group => group.bytes) }

pub spec fn is_phone(text: [u8], phone: Phone) -> Bool {
  phones.has_only_digits(phone.groups)
    and without_layout(text) == (if phone.has_plus { "+" } else { "" }) + joined(phone.groups)
}

pub spec fn names_currency(text: [u8], currency: Currency) -> Bool {
  opaque

  word = lowered(text)
  text == currency.sign or word == currency.code or word == currency.unit or word == currency.name
}

// Says that `text` may stand beside an amount in this currency. Nothing may, if it has none.
pub spec fn is_currency(text: [u8], given: Currency?) -> Bool {
  currency = given else return text.is_empty()
  text.is_empty()
    or names_currency(text, currency)
    or (text.starts_with(" ") and names_currency(text[1..], currency))
    or (text.ends_with(" ") and names_currency(text[..text.size - 1], currency))
}

// Only an amount with cents may have another `joint` than a comma.
pub spec fn is_amount(text: [u8], whole: Int, cents: Int, joint: u8) -> Bool {
  opaque

  places = zero_padded(cents, 2)
  is_quantity(text, whole, places, joint)
    or (cents == 0 and is_quantity(text, whole, "", ','))
    or (text.ends_with("," + places)
      and is_quantity(text[..text.size - places.size - 1], whole, "", joint))
}

pub spec fn is_amount_of(text: [u8], price: Price) -> Bool {
  is_amount(text, price.whole, price.cents, ',') or is_amount(text, price.whole, price.cents, ' ')
}

// Says that `text` is the "1.50p" of "£1.50p".
pub spec fn is_amount_with_pence(text: [u8], price: Price) -> Bool {
  text.size >= 4
    and text[text.size - 4] is '.' | ','
    and text[text.size - 1] is 'p' | 'P'
    and is_amount_of(text[..text.size - 1], price)
}

pub spec fn is_amount_after(before: [u8], text: [u8], price: Price) -> Bool {
  is_amount_of(text, price) or (before.starts_with("£") and is_amount_with_pence(text, price))
}

pub spec fn is_price(text: [u8], price: Price) -> Bool {
  opaque

  any from in 0..=text.size {
    any to in from..=text.size {
      is_currency(text[..from], price.currency)
        and is_amount_after(text[..from], text[from..to], price)
        and is_currency(text[to..], price.currency)
    }
  }
}

// An hour, a day or a month below ten may have a zero before it.
pub spec fn is_padded(text: [u8], n: Int) -> Bool {
  text == signed_decimal(n) or text == zero_padded(n, 2)
}

pub spec fn is_minute(text: [u8], minute: Int) -> Bool {
  digits = zero_padded(minute, 2)
  text == ":" + digits or text == "." + digits or (text.is_empty() and minute == 0)
}

// Says that `text` is "pm", "p.m" or "p.m.", in any case.
pub spec fn names_half(text: [u8], half: Half) -> Bool {
  opaque

  lowered(text) == half.name or any dot in 0..text.size {
    any end in dot + 1..=text.size {
      lowered(text[..dot]) + lowered(text[dot + 1..end]) == half.name
        and text[dot] == '.'
        and (text[end..] == "" or text[end..] == ".")
    }
  }
}

pub spec fn is_half(text: [u8], half: Half?) -> Bool {
  named = half else return text.is_empty()
  names_half(text, named) or (text.starts_with(" ") and names_half(text[1..], named))
}

pub spec fn is_time(text: [u8], time: Time) -> Bool {
  opaque

  any from in 0..=text.size {
    any to in from..=text.size {
      is_padded(text[..from], time.hour)
        and is_minute(text[from..to], time.minute)
        and is_half(text[to..], time.half)
    }
  }
}

// `order` is the caller's, which decides whether 3/4 is in March or April.
pub spec fn is_date(text: [u8], date: Date, order: DateOrder) -> Bool {
  (is_date_in_digits(text, date) and date.order == order)
    or is_month_first(text, date)
    or is_day_first(text, date)
}

pub spec fn is_date_in_digits(text: [u8], date: Date) -> Bool {
  opaque

  day = date.day else return false
  month = Int(date.month) + 1
  any joint in "/-.".bytes {
    any month_digits in [signed_decimal(month), zero_padded(month, 2)] {
      any day_digits in [signed_decimal(day), zero_padded(day, 2)] {
        is_laid_out(text, date, month_digits, day_digits, [joint])
      }
    }
  }
}

pub spec fn is_laid_out(text: [u8], date: Date, month: [u8], day: [u8], joint: [u8]) -> Bool {
  pair = if date.order is :month_first { month + joint + day } else { day + joint + month }
  year = date.year else return text == pair
  text == pair + joint + zero_padded(year, 2)
    or (year >= 1900 and text == signed_decimal(year) + joint + month + joint + day)
}

pub spec fn is_month(text: [u8], month: Month) -> Bool {
  opaque

  word = lowered(text)
  word.size >= 3 and month.name.bytes.starts_with(word)
}

pub spec fn is_day(text: [u8], day: Int) -> Bool {
  opaque

  is_nth(text, signed_decimal(day)) or is_nth(text, zero_padded(day, 2))
}

// Says that `text` is the " 4th" of "March 4th", or the ". 4" of "Mar. 4".
pub spec fn is_day_after_month(text: [u8], day: Day?) -> Bool {
  number = day else return text == "" or text == "."
  (text.starts_with(" ") and is_day(text[1..], number))
    or (text.starts_with(". ") and is_day(text[2..], number))
}

// Says that `text` is the "the 4th of " of "the 4th of March", or the "04-" of "04-Mar".
pub spec fn is_day_before_month(text: [u8], day: Int) -> Bool {
  opaque

  any from in 0..=text.size {
    any to in from..=text.size {
      is_article(text[..from]) and is_day(text[from..to], day) and leads_to_month(text[to..])
    }
  }
}

pub spec fn is_article(text: [u8]) -> Bool {
  text.is_empty() or (text.ends_with(" ") and lowered(text[..text.size - 1]) == "the")
}

pub spec fn leads_to_month(text: [u8]) -> Bool {
  text == " of " or text == " OF " or text == " " or text == "-"
}

// Says that `text` is the ", 2027" that ends a date. The dot of a short month may come first.
pub spec fn is_closing_year(text: [u8], year: Year?) -> Bool {
  opaque

  number = year else return text.is_empty()
  is_year_after_gap(text, number)
    or (text.starts_with(".") and is_year_after_gap(text[1..], number))
}

pub spec fn is_year_after_gap(text: [u8], year: Int) -> Bool {
  digits = signed_decimal(year)
  text == ", " + digits or text == " " + digits or text == "-" + digits
}

pub spec fn is_month_first(text: [u8], date: Date) -> Bool {
  opaque

  any from in 0..=text.size {
    any to in from..=text.size {
      is_month(text[..from], date.month)
        and is_day_after_month(text[from..to], date.day)
        and is_closing_year(text[to..], date.year)
    }
  }
}

pub spec fn is_day_first(text: [u8], date: Date) -> Bool {
  opaque

  day = date.day else return false
  any from in 0..=text.size {
    any to in from..=text.size {
      is_day_before_month(text[..from], day)
        and is_month(text[from..to], date.month)
        and is_closing_year(text[to..], date.year)
    }
  }
}

// Says that `text` is a field's 2027-03-04 or 2027-03.
pub spec fn is_year_first(text: [u8], date: Date) -> Bool {
  year = date.year else return false
  month = signed_decimal(year) + "-" + zero_padded(Int(date.month) + 1, 2)
  if year < 1900 { return false }
  day = date.day else return text == month
  text == month + "-" + zero_padded(day, 2)
}

// Says that `text` is a field's 50 or 15.50.
pub spec fn is_plain_amount(text: [u8], price: Price) -> Bool {
  whole = signed_decimal(price.whole)
  text == whole + "." + zero_padded(price.cents, 2) or (price.cents == 0 and text == whole)
}

// Says that `text` is such an amount after its currency's sign, or in the caller's `usual` one.
pub spec fn is_plain_price(text: [u8], price: Price, usual: Currency) -> Bool {
  sign = price.currency?.sign else return false
  (text.starts_with(sign) and is_plain_amount(text[sign.size..], price))
    or (price.currency == usual and is_plain_amount(text, price))
}
