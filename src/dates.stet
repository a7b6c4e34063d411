// Reads and says dates, such as 03/04/2027, 2027-03-04, March 4th and 4 Mar 2027.

import time
import ./context { Context }
import ./conventions { DateOrder }
import ./notation
import ./numerals
import ./prices
import ./scanner { Scanner }
import ./script { Line }
import ./spelling
import ./units

pub type Month =
  | january
  | february
  | march
  | april
  | may
  | june
  | july
  | august
  | september
  | october
  | november
  | december

pub type Day = Int where 1 <= it <= 31

// A year of two digits is said as it's written, since a date of birth may be in either century.
pub type Year = Int where 0 <= it <= 99 or 1900 <= it <= 2099

// `order` is the one that it's said in.
pub data Date { month: Month, day: Day?, year: Year?, order: DateOrder }

// Finds nothing if the calendar has no such day, so that its digits are said as they were written.
pub fn read_date(edit text: Scanner, context: Context) -> Date? {
  claim if result is not none { text.rest.size < old text.rest.size }
  claim if result is some(found) {
    notation.is_date(text.passed(old text), found, context.setting.date_order)
  }

  date = try (text.attempt(ahead => read_digits(edit ahead, context))
    else text.attempt(read_month_first)
    else text.attempt(read_day_first))
  if is_on_calendar(date) { date } else { none }
}

// Reads all of a field's value, which is 2027-03-04, or 2027-03 for a month.
pub fn parse(value: Str, order: DateOrder) -> Date? {
  claim if result is some(found) {
    notation.is_year_first(value, found) and found.order == order
  }

  var text = Scanner.verbatim(value)
  year = text.digits()
  if year.size != 4 or not text.skip("-") { return none }
  month = text.digits()
  has_day = text.skip("-")
  day = if has_day { text.digits() } else { "01" }
  if month.size != 2 or day.size != 2 or not text.rest.is_empty() { return none }

  date = try date_of(month, day, try year_of(year), order)
  if not is_on_calendar(date) { return none }
  if has_day { date } else { Date { ..date, day: none } }
}

fn is_on_calendar(date: Date) -> Bool {
  day = date.day else return true
  any_leap_year = 2000
  day <= time.days_in_month(date.year else any_leap_year, Int(date.month) + 1)
}

fn read_digits(edit text: Scanner, context: Context) -> Date? {
  claim if result is some(found) {
    notation.is_date_in_digits(text.passed(old text), found)
      and found.order == context.setting.date_order
  }

  first = text.digits()
  joint = try text.next()
  if joint is not '/' | '-' | '.' { return none }
  second = text.digits()
  third = if text.skip_before("{joint}", c => c.is_digit()) { text.digits() } else { "" }
  spec mark = u8(Int(joint))
  spec passed = text.passed(old text)
  prove passed == first.bytes + [mark] + second + if third.is_empty() { [] } else { [mark] + third }

  order = context.setting.date_order
  if first.size == 4 {
    date = try date_of(second, third, try year_of(first), order)
    proof notation.date_of_digits(passed, date, second, third, mark)
    return date
  }

  // Without its century, it could be a fraction, a range or a version, so it needs more to go on.
  if third.size != 4 and (joint != '/' or (third.is_empty() and not context.expects_date())) {
    return none
  }

  year: Year? = if third.is_empty() { none } else { try year_of(third) }
  (month, day) = if order is :month_first { (first, second) } else { (second, first) }
  date = try date_of(month, day, year, order)
  proof notation.date_of_digits(passed, date, month, day, mark)
  date
}

fn date_of(month: Str, day: Str, year: Year?, order: DateOrder) -> Date? {
  proved require spelling.is_digits(month), spelling.is_digits(day)
  claim if result is some(date) {
    notation.is_padded(month, Int(date.month) + 1)
      and date.day is some(number)
      and notation.is_padded(day, number)
  }

  if month.size > 2 { return none }
  position = try month.to_int()
  proof notation.short_digits(month, position)
  Date { month: try Month.all.get(position - 1), day: try day_of(day), year, order }
}

fn day_of(digits: Str) -> Day? {
  proved require spelling.is_digits(digits)
  claim if result is some(day) { notation.is_padded(digits, day) }

  if digits.size <= 2 { Day.of(try digits.to_int()) } else { none }
}

fn year_of(digits: Str) -> Year? {
  proved require spelling.is_digits(digits)
  claim if result is some(year) {
    digits == zero_padded(year, 2)
      and (digits.size == 2 or (year >= 1900 and digits == signed_decimal(year)))
  }

  is_written_as_year = digits.size == 2 or (digits.size == 4 and not digits.starts_with("0"))
  if is_written_as_year { Year.of(try digits.to_int()) } else { none }
}

// Reads "March 4", "Mar. 4th, 2027" or "March 2027".
fn read_month_first(edit text: Scanner) -> Date? {
  claim if result is some(found) { notation.is_month_first(text.passed(old text), found) }

  month = try read_month(edit text)
  spec from = text
  if month.is_short { _ = text.skip(".") }
  day = text.attempt(read_day_after_month)
  spec to = text
  year = text.attempt(read_year)
  if day is none and year is none { return none }
  date = Date { month: month.month, day, year, order: :month_first }
  prove notation.is_month_first(text.passed(old text), date) by {
    scanner.passed_in_two(old text, from, to)
    notation.month_first_of_parts(from.passed(old text), to.passed(from), text.passed(to), date)
  }

  date
}

fn read_day_after_month(edit text: Scanner) -> Day? {
  if not text.skip(" ") or units.count_ahead(text) is not none { return none }
  day = try read_day(edit text)
  if prices.is_at_currency(text) { none } else { day }
}

// Reads "4 March", "the 4th of March, 2027" or "04-Mar-2027".
fn read_day_first(edit text: Scanner) -> Date? {
  claim if result is some(found) { notation.is_day_first(text.passed(old text), found) }

  if text.skip_word(["the"]) and not text.skip(" ") { return none }
  spec at_day = text
  day = try read_day(edit text)
  spec after_day = text
  if not (text.skip(" of ") or text.skip(" OF ") or text.skip(" ") or text.skip("-")) {
    return none
  }

  spec from = text
  prove notation.is_day_before_month(from.passed(old text), day) by {
    scanner.passed_in_two(old text, at_day, after_day)
    scanner.passed_in_two(old text, after_day, from)
  }

  if is_at_whole_date(text) { return none }  // "Room 12 March 4, 2027."

  may_be_verb = text.next_word() == "may" and not text.rest.starts_with("May")
  month = try read_month(edit text)
  spec to = text
  year = text.attempt(ahead => {
    if month.is_short { _ = ahead.skip(".") }
    read_year(edit ahead)
  })

  if may_be_verb and year is none { return none }  // "Order 12 may be late."
  date = Date { month: month.month, day, year, order: :day_first }
  prove notation.is_day_first(text.passed(old text), date) by {
    scanner.passed_in_two(old text, from, to)
    scanner.passed_in_two(old text, to, text)
    notation.day_first_of_parts(from.passed(old text), to.passed(from), text.passed(to), date)
  }

  date
}

fn is_at_whole_date(text: Scanner) -> Bool {
  var ahead = copy text
  read_month_first(edit ahead) is some(date) and date.day is not none and date.year is not none
}

data WrittenMonth { month: Month, is_short: Bool }

fn read_month(edit text: Scanner) -> WrittenMonth? {
  claim text.follows(old text)
  claim if result is some(found) { notation.is_month(text.passed(old text), found.month) }

  word = try text.word()
  if Month.from_name(word) is some(month) { return WrittenMonth { month, is_short: false } }
  if word.size != 3 and word != "sept" { return none }
  WrittenMonth {
    month: try Month.all.first_where(month => month.name.starts_with(word)),
    is_short: true,
  }
}

fn read_day(edit text: Scanner) -> Day? {
  claim text.follows(old text)
  claim if result is some(found) { notation.is_day(text.passed(old text), found) }

  day = try day_of(text.digits())
  _ = text.skip_word(["st", "nd", "rd", "th"])  // Beside a month, "22th" can only be a slip.
  day
}

fn read_year(edit text: Scanner) -> Year? {
  claim text.follows(old text)
  claim if result is some(year) { notation.is_year_after_gap(text.passed(old text), year) }

  if not (text.skip(", ") or text.skip(" ") or text.skip("-")) { return none }
  digits = text.digits()
  if digits.size != 4 or not text.is_at_end_of_number() or prices.is_at_currency(text) {
    return none
  }

  year_of(digits)
}

pub spec fn explanation(date: Date) -> [Text] {
  numerals.explanation(date.day else 0) + year_explanation(date.year else 0)
}

// The years from 1901 to 1999 begin with "nineteen".
spec fn year_explanation(year: Int) -> [Text] {
  if 1901 <= year <= 1999 {
    numerals.digit_by_digit(signed_decimal(year))
  } else {
    numerals.explanation(year)
  }
}

pub fn say(date: Date) -> List<Line> {
  claim script.aside_words(result) == explanation(date)

  month: List<Line> = [:say(date.month.name)]
  var lines = match (date.day, date.order) {
    (none, _) => month
    (some(day), :month_first) => month + numerals.say_ordinal(day)
    (some(day), :day_first) =>
      [Line.say("the")] + numerals.say_ordinal(day) + [Line.say("of")] + month
  }

  if date.year is some(year) {
    // Without this pause, "the twentieth, twenty seven" runs together.
    if date.day is not none { lines.push(:pause(:character)) }
    lines.append(say_year(year))
  }

  lines
}

fn say_year(year: Year) -> List<Line> {
  claim script.aside_words(result) == year_explanation(year)

  if year is 1900 | 2000..=2009 { return numerals.say_cardinal(year) }
  century = if year >= 100 { numerals.numerals(year / 100) } else { [] }
  rest = numerals.numerals(year % 100)
  oh: List<Line> = if year % 100 < 10 { [:say("oh")] } else { [] }
  numerals.say(century) + oh + numerals.say(rest) + numerals.clarify(century + rest, "{year}")
}
