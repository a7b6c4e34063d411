// Writes a value in a message, and checks that a customer who hears it would write down the same.

import time
import ../src/conventions { Conventions }
import ../src/listening { america, repeated }
import ./customer { Paid, digits_heard, listen, months, number_heard, price_heard }
import ./drawing { filled, phone_shapes, pick }

// Returns what's heard where the sentence has a _. Its other words have to be heard as written.
fn heard_within(sentence: Str, written: Str, conventions: Conventions) -> Text {
  (opening, ending) = sentence.cut('_')
  heard = listen(sentence.replace("_", written), conventions)
  rest = heard.strip_prefix(opening.trim()) else panic("{heard} lost its opening")
  value = rest.strip_suffix((ending else "").trim()) else panic("{heard} lost its ending")
  value.trim_chars(ascii_set(", "))
}

data Noted { month: Int, day: Int, year: Text }

// "Twenty twenty seven" and "nineteen oh five" are written in two halves.
fn year_heard(words: Str) -> Text {
  if words.is_empty() { return "" }
  if words.contains("thousand") or words.contains("hundred") { return "{number_heard(words)}" }
  (first, after) = words.cut(' ')
  rest = after else return "{number_heard(first)}"
  if first == "oh" { return "0{digits_heard(rest)}" }
  is_one_number = customer.word_value(rest) is some(units) and units < 10
  if is_one_number { "{number_heard(words)}" } else { "{number_heard(first)}{year_heard(rest)}" }
}

fn date_heard(heard: Str) -> Noted {
  (day_and_month, year) = heard.cut_text(", ")
  (month, day) = if day_and_month.strip_prefix("the ") is some(rest) {
    (ordinal, name) = rest.cut_text(" of ")
    (name else "", ordinal)
  } else {
    (name, ordinal) = day_and_month.cut(' ')
    (name, ordinal else "")
  }

  Noted {
    month: 1 + (months.find(month) else panic("{heard} isn't a date")),
    day: number_heard(day),
    year: year_heard(year else ""),
  }
}

fn ordinal(count: Int) -> Text {
  match count % 10 {
    _ if 11 <= count % 100 <= 13 => "{count}th"
    1 => "{count}st"
    2 => "{count}nd"
    3 => "{count}rd"
    else => "{count}th"
  }
}

// The ways to write a date, whose year has four digits, two or none.
fn ways_to_write(date: Noted, conventions: Conventions) -> List<Text> {
  Noted { month, day, year } = date
  (a, b) = if conventions.date_order is :month_first { (month, day) } else { (day, month) }
  name = months[month - 1][..1].upper_ascii() + months[month - 1][1..]
  match year.size {
    0 => ["{a}/{b}", "{name} {day}", "{day} {name}", "the {ordinal(day)} of {name}"]
    2 => ["{a}/{b}/{year}", "{a.zero_pad(2)}/{b.zero_pad(2)}/{year}"]
    else => [
      "{a}/{b}/{year}",
      "{a}-{b}-{year}",
      "{a.zero_pad(2)}.{b.zero_pad(2)}.{year}",
      "{year}-{month.zero_pad(2)}-{day.zero_pad(2)}",
      "{name} {day}, {year}",
      "{name[..3]} {ordinal(day)} {year}",
      "{day} {name} {year}",
      "the {ordinal(day)} of {name}, {year}",
      "{day.zero_pad(2)}-{name[..3].upper_ascii()}-{year}",
    ]
  }
}

fn expect_date_heard(date: Noted, sentence: Str, conventions: Conventions) {
  for written in ways_to_write(date, conventions) {
    expect date_heard(heard_within(sentence, written, conventions)) == date
  }
}

const date_sentences: List<Text> = [
  "it ships on _",
  "call us by _ to collect it",
  "the fee is due _",
  "send your serial by _",
]

// From the first day of 1900 to the last of 2099.
type DayNumber = Int where 0 <= it <= 73_048

test "the date that's heard is the one that was written, in either order" (
  days: DayNumber,
  sentence_pick: u8,
  conventions: Conventions,
) {
  start = time.Date.of(1900, 1, 1) else panic("that's a date")
  date = start.plus_days(days) else panic("that's near enough")
  for year in ["{date.year}", (date.year % 100).zero_pad(2), ""] {
    noted = Noted { month: date.month, day: date.day, year }
    expect_date_heard(noted, pick(date_sentences, sentence_pick), conventions)
  }
}

test "every year, and every day of a leap year, is heard as it was written" {
  conventions = Conventions { date_order: each(:month_first, :day_first), currency: :euros }
  for year in 1900..=2099 {
    expect date_heard(listen("1/1/{year}", conventions)).year == "{year}"
    short = (year % 100).zero_pad(2)
    expect date_heard(listen("1/1/{short}", conventions)).year == short
  }

  for at, days in [31, 29, 31, 30, 31, 30, 31, 31, 30, 31, 30, 31] {
    for day in 1..=days {
      expect_date_heard(Noted { month: at + 1, day, year: "" }, "by _", conventions)
    }
  }
}

const phone_sentences: List<Text> = [
  "call _",
  "phone us on _ today",
  "for a refund call _",
  "find your serial and call _",
]

test "the phone number that's heard is the one that was written, in the same groups" (
  seed: u64,
  sentence_pick: u8,
  conventions: Conventions,
) {
  for shape in phone_shapes {
    written = filled(shape, seed)
    heard = heard_within(pick(phone_sentences, sentence_pick), written, conventions)
    expect heard.starts_with("plus ") == written.has('+')
    expect heard.trim_prefix("plus ").split(',').map(group => digits_heard(group)).join(" ")
      == written.split_in(ascii_set("+-.() ")).filter(group => not group.is_empty()).join(" ")
  }
}

test "an international number is heard whole, however spaces group it" (
  seed: u64,
  gaps: u16,
  size_pick: u8,
  conventions: Conventions,
) {
  var shape = "+#"
  for at in 0..6 + size_pick % 9 {
    shape.add(if (gaps >> at) % 2 == 1 { " #" } else { "#" })
  }

  written = filled(shape, seed)
  heard = listen("{written}{each("", ".", ")")}", conventions)
  expect heard.trim_prefix("plus ").split(',').map(group => digits_heard(group)).join(" ")
    == written[1..]
}

test "every time of day is heard as it was written" {
  conventions = Conventions { date_order: :day_first, currency: :pounds }
  for hour in 0..24 {
    for minute in 0..60 {
      heard = listen("{hour}:{minute.zero_pad(2)}", conventions).words().list()
      hour_words = if hour > 20 { 2 } else { 1 }
      minutes = heard[hour_words..].filter(word => word is not "oh" | "o'clock" | "hundred")
      expect number_heard(heard[..hour_words].join(" ")) == hour
      expect number_heard(minutes.join(" ")) == minute
      expect heard.has("oh") == (1 <= minute <= 9)
    }
  }
}

table Money | sign: Str | code: Str {
  dollars   | "$"       | "USD"
  pounds    | "£"       | "GBP"
  euros     | "€"       | "EUR"
}

type Whole = Int where 0 <= it < 1_000_000_000
type Hundredths = Int where 0 <= it < 100

test "a price is heard in its own currency, even with another number after it" (
  money: Money,
  whole: Whole,
  cents: Hundredths?,
  conventions: Conventions,
) {
  amount = whole.with_commas() + if cents is some(part) { ".{part.zero_pad(2)}" } else { "" }
  (sign, code) = (money.sign, money.code)
  for shape in [
    "{sign}_",
    "{sign} _",
    "{code} _",
    "_{sign}",
    "_ {sign}",
    "_ {code}",
    "_ {money.name}",
    "{sign}_ {code}",
  ] {
    text = "we refunded {shape.replace("_", amount)}"
    heard = listen(text, conventions)
    expect price_heard(heard.trim_prefix("we refunded "), code)
      == Paid { code, cents: whole * 100 + (cents else 0) }
    expect listen("{text} 3 days ago", conventions) == "{heard} three days ago"
  }
}

test "a price is heard whole, whatever marks its thousands and its cents" (
  money: Money,
  whole: Whole,
  cents: Hundredths,
  joint_pick: u8,
  conventions: Conventions,
) {
  units = whole.with_commas().replace(",", pick(["", ",", " ", "\u{a0}", "\u{202f}"], joint_pick))
  for point in [".", ","] {
    amount = "{units}{point}{cents.zero_pad(2)}"
    for (sentence, written) in [
      ("it was _", "{money.sign}{amount}"),
      ("call about _ today", "{money.code} {amount}"),
      ("the fee is _", "{amount} {money.sign}"),
    ] {
      expect price_heard(heard_within(sentence, written, conventions), money.code)
        == Paid { code: money.code, cents: whole * 100 + cents }
    }
  }
}

test "a quantity is heard with each of its places" (
  whole: Whole,
  seed: u64,
  conventions: Conventions,
) {
  places = filled("###", seed)
  heard = listen("{whole.with_commas()}.{places}", conventions)
  (before, after) = heard.cut_text(" point ")
  expect number_heard(before) == whole and digits_heard(after else "") == places
}

test "each ordinal is heard as its own number" {
  conventions = Conventions { date_order: :day_first, currency: :pounds }
  for count in 0..=1000 {
    expect number_heard(listen(ordinal(count), conventions)) == count
  }
}

test "digits and any two letters are spelled, unless they're a short ordinal or a time" (
  seed: u64,
  shape_pick: u8,
  conventions: Conventions,
) {
  digits = filled(pick(["#", "##", "###", "####", "#####", "#########"], shape_pick), seed)
  count = digits.to_int() else panic("those are digits")
  drawn = "{Char('a' + u8(seed % 26))}{Char('a' + shape_pick % 26)}"
  for letters in ["st", "nd", "rd", "th", drawn[..]] {
    if letters is "am" | "pm" or (count < 10_000 and digits + letters == ordinal(count)) {
      continue
    }

    heard = heard_within("your aid _ is ready", digits + letters.upper_ascii(), conventions)
    (before, after) = heard.replace(",", "").cut_text(" letter_")
    expect after == "{letters[..1]} letter_{letters[1..]}"
    expect digits_heard(before) == digits
  }
}

test "each symbol of a serial number is heard by its own name" (conventions: Conventions) {
  expect listen("serial 0-/.,:_#*+0", conventions).replace(",", "")
    == "serial zero dash slash dot comma colon underscore hash star plus zero"
  expect listen("serial 0;?!0", conventions).replace(",", "")
    == "serial zero semicolon question_mark exclamation_mark zero"
}

// Each of these is said with a number as its last word, or as its first.
const ending_in_numbers: List<Text> = [
  "2#", "1#00", "#.#", "1/1/20##", "March 20##", "1:3#", "twenty", "a hundred", "2 million",
]

const starting_with_numbers: List<Text> = [
  "#", "1#", "#.#", "4th", "$#", "£1#.##", "EUR #", "1#€", "9am", "1:3#", "six", "first",
]

test "a pause tells the customer where one number ends and the next begins" (
  seed: u64,
  first_pick: u8,
  gap_pick: u8,
  conventions: Conventions,
) {
  first = filled(pick(ending_in_numbers, first_pick), seed)
  gap = pick([" ", "  ", " \"", "' "], gap_pick)
  for shape in starting_with_numbers {
    second = filled(shape, seed / 100)

    // Two words, as in "twenty six", are meant as one number.
    if first[first.size - 1].is_letter() and second is "six" | "first" { continue }
    expect listen(first + gap + second, conventions)
      == "{listen(first, conventions)}, {listen(second, conventions)}"
  }
}

// Returns the digits of each explanation in the repeat, which a pause sets off.
fn digits_explained(text: Str) -> List<Text> {
  repeated(text)
    .split_text(", ")
    .filter_map(part => digits_heard(try part.strip_prefix("that is ")))
}

test "the repeat only gives digits that the number has, even if it's partly in words" (
  count: Whole,
  conventions: Conventions,
) {
  words = listen(count.with_commas(), conventions)
  (first, rest) = words.cut(' ')
  for opening in [Text(first), "{number_heard(first)}", "several"] {
    for digits in digits_explained("{opening} {rest else ""}") {
      expect "{count}".contains(digits.trim_chars("0"))
    }
  }
}

test "a unit after a number in words doesn't change its digits" {
  unit = each("second", "seconds", "minute", "day", "dollar")
  for count in 13..1000 {
    words = listen("{count}", america)
    expect digits_explained("{words}-{unit}") == digits_explained("{count}")
  }
}

const rated_prices: List<Text> = [
  "$1#", "£ 1#.##", "€1#,##", "1#€", "1# €", "1#.## EUR", "USD 1#", "GBP1#", "1# dollars",
  "$1# USD", "$1 ###.##", "-$1#", "costs 1#.##", "$1#-2#", "1#-2#€", "$1#-$2#", "$1.###", "EUR 1.#",
  "$-1#",
]

const rate_sentences: List<Text> = [
  "_",
  "the plan is _. 1550 are left",
  "for serial 0012 it is _, or _",
  "(_)",
  "call 555 0199 _",
]

test "a price is heard as it is per month, whichever two letters it's charged per" (
  seed: u64,
  letter_picks: (u8, u8),
  sentence_pick: u8,
  conventions: Conventions,
) {
  drawn = "{Char('a' + letter_picks.0 % 26)}{Char('a' + letter_picks.1 % 26)}"
  sentence = pick(rate_sentences, sentence_pick)
  for shape in rated_prices {
    // Those digits are dialed, as a count after such a phone number is, which leaves no price.
    if shape == "1#-2#€" and sentence.starts_with("call") { continue }
    price = filled(shape, seed)
    monthly = listen(sentence.replace("_", "{price}/month"), conventions)
    for letters in [drawn, drawn.upper_ascii(), "sn", "ms"] {
      expect listen(sentence.replace("_", "{price}/{letters}"), conventions)
        == monthly.replace("month", letters.lower_ascii())
    }
  }
}

test "a price in pounds is heard the same with a p after its pence" (
  whole: Whole,
  cents: Hundredths,
  shape_pick: u8,
  conventions: Conventions,
) {
  units = pick(["£_", "£ _"], shape_pick)
    .replace("_", whole.with_commas().replace(",", pick([",", "", " "], shape_pick)))
  for point in [".", ","] {
    price = "{units}{point}{cents.zero_pad(2)}"
    for p in ["p", "P"] {
      expect price_heard(heard_within("it was _ today", price + p, conventions), "GBP")
        == Paid { code: "GBP", cents: whole * 100 + cents }
    }

    for sentence in ["_.", "-_", "_-_", "_/mo", "_/month", "_ GBP", "_ 3 days ago", "serial: _"] {
      expect listen(sentence.replace("_", "{price}p"), conventions)
        == listen(sentence.replace("_", price), conventions)
    }
  }
}
