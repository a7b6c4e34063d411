// Follows a message's text along with its items, as a proofreader would. Every letter, digit and
// symbol has to be in the next item, and every item has to be next in the text.

import random
import unicode
import ../src/conventions { Conventions }
import ../src/dates { Date }
import ../src/item { Item }
import ../src/message
import ../src/prices { Price }
import ../src/times { Time }
import ./customer { listen, months, word_value }
import ./drawing { joined, pick }

// Leaves out the case, and the marks that may be silent, a pause or a part of a value's layout.
fn bare(text: Str) -> Text {
  unicode.lower(text).split_in(ascii_set(" \n\"'.,;:!?()[]-/")).list().join("")
}

// Returns each way to follow one of `firsts` by one of `seconds`.
fn then(firsts: [Text], seconds: [Text]) -> List<Text> {
  firsts.flat_map(first => seconds.map(second => first + second))
}

fn padded(n: Int) -> List<Text> { ["{n}", n.zero_pad(2)] }

// The zero of 0.5 needn't be written.
fn whole_forms(whole: Int) -> List<Text> {
  if whole == 0 { ["0", ""] } else { ["{whole}"] }
}

const ordinal_endings: List<Text> = ["", "st", "nd", "rd", "th"]

fn date_forms(date: Date) -> List<Text> {
  name = months[Int(date.month)]
  names: List<Text> = [name, name[..3], name.replace("september", "sept")]
  number = padded(Int(date.month) + 1)
  year: List<Text> = [if date.year is some(n) { n.zero_pad(2) } else { "" }]
  day = padded(date.day else return then(names, year))
  nth = then(day, ordinal_endings)
  day_and_month = match date.order {
    :month_first => then(number, day) + then(names, nth)
    :day_first => then(day, number) + then(then(["", "the"], nth), then(["", "of"], names))
  }

  year_first = if date.year is some(1900..=2099) { then(year, then(number, day)) } else { [] }
  then(day_and_month, year) + year_first
}

fn price_forms(price: Price) -> List<Text> {
  Price { whole, cents, .. } = price
  var amounts = then(whole_forms(whole), [cents.zero_pad(2)])
  currency = price.currency else return amounts
  signs: List<Text> = ["", currency.sign, currency.code]
  if currency is :pounds { amounts.append(then(amounts, ["p"])) }
  if cents == 0 { amounts.push("{whole}") }
  then(then(signs, amounts), signs + [Text(currency.unit), Text(currency.name)])
}

fn time_forms(time: Time) -> List<Text> {
  minutes: List<Text> = if time.minute == 0 { ["", "00"] } else { [time.minute.zero_pad(2)] }
  then(then(padded(time.hour), minutes), [time.half?.name else ""])
}

// Returns the ways that an item may have been written, as `bare` leaves them.
fn forms(item: Item) -> List<Text> {
  match item {
    :word("to" | "minus" | "dot" | "slash") if item is :word(word) => [word, ""]
    :word("serial") => ["serial", "ser", "s"]
    :word("number") => ["number", "n", "no", "nr", "num", "#"]
    :word("numbers") => ["numbers", "ns", "nos", "nrs", "nums"]
    :word("and") => ["and", "&"]
    :word("at") => ["at", "@"]
    :word("percent") => ["percent", "%"]
    :word("plus") => ["plus", "+"]
    :word("underscore") => ["underscore", "_"]
    :word("dollars") => ["dollars", "$"]
    :word("pounds") => ["pounds", "£"]
    :word("euros") => ["euros", "€"]
    :word(word) if word.bytes.any(byte => byte.is_digit()) => []  // Digits are always a value.
    :word(written) | :serial(written) => [bare(written)]
    :number(:cardinal(quantity)) if quantity.places.is_empty() => ["{quantity.whole}"]
    :number(:cardinal(quantity)) => then(whole_forms(quantity.whole), [quantity.places])
    :number(:ordinal(count)) => then(["{count}"], ordinal_endings)
    :price(price) => price_forms(price)
    :date(date) => date_forms(date)
    :phone(phone) => ["{if phone.has_plus { "+" } else { "" }}{phone.groups.join("")}"]
    :time(time) => time_forms(time)
    :pause(_) | :digits_of(_, _) => [""]
    :spelled(word) => panic("a message spelled {word}")
  }
}

fn is_faithful(text: Str, items: [Item]) -> Bool {
  written = bare(text)
  var places: List<Int> = [0]
  for item in items {
    var next = List<Int>()
    for form in forms(item) {
      for at in places {
        if written.bytes[at..].starts_with(form) { next.push_unique(at + form.size) }
      }
    }

    places = next
  }

  places.has(written.size)
}

test "the proofreader notices a swap, a lost zero, a lost word and a made-up one" {
  (written, read) = each(
    ("12", "21"),
    ("serial 0012", "serial 012"),
    ("1.05", "1.5"),
    ("$1.05", "$1.50"),
    ("$100", "$10"),
    ("3/4/2027", "4/3/2027"),
    ("call 020 7946 0958", "call 20 7946 0958"),
    ("it is not ready", "it is ready"),
    ("it is ready", "it is not ready"),
  )
  conventions = Conventions { date_order: :day_first, currency: :pounds }
  expect is_faithful(written, message.read_items(written, conventions))
  expect not is_faithful(written, message.read_items(read, conventions))
}

test "the proofreader knows a short label in the plural" (conventions: Conventions) {
  for text in ["1,050 Ser. NoS.N£", "S/Ns 15", "Serial nrs. 15", "Serial nums 15"] {
    expect is_faithful(text, message.read_items(text, conventions))
  }
}

const marks: List<Text> = [
  "", "", " ", " ", " ", " ", " ", " ", " ", " ", "-", "-", "/", ".", ". ", ",", ", ", ":", ": ",
  " (", ") ", "[", "]", "'", "\"", "_", "\n", "+", "#", "%", "&", "@", "*", " $", "£", "€",
]

const numbers: List<Text> = [
  "0", "00", "1", "3", "03", "05", "10", "12", "15", "30", "50", "100", "000", "555", "0199",
  "1900", "2005", "2027", "1,050", "987654321", "3/4/2027", "2027-03-04", "10:30", "09:05",
  "555-010-0199", "49.95", "£1.50p", "1.05",
]

// Those that some reader looks for, and those that only begin like them.
const cue_words: List<Text> = [
  "serial", "Serials", "serial numbers", "S/N", "sn", "no", "nr", "number", "id", "is", "are",
  "left", "RIGHT", "and", "call", "ext", "at", "on", "costs", "dollars", "pound", "EUR", "usd",
  "million", "the", "of", "March", "may", "May", "Sept", "dec", "st", "th", "am", "PM", "a.m",
  "days", "Monday", "fifty", "hundred", "Dr", "B", "a", "I'll", "not", "leftover", "decide", "them",
  "european", "amplifier", "snug", "Ser", "Ser. No", "S.N", "mo", "Müller", "✓",
]

// Returns ten messages of twelve parts, and each of their beginnings, the shortest first.
fn messages(seed: u64) -> List<Text> {
  var rng = random.new(seed), text = "", all = List<Text>()
  for count in 0..120 {
    if count % 12 == 0 { text.clear() }
    text.add(rng.choice(if rng.below(2) == 0 { numbers } else { cue_words }) else "")
    text.add(rng.choice(marks) else "")
    all.push(text)
  }

  all
}

test "no letter, digit or symbol is lost, moved or made up" (
  seed: u64,
  picks: List<u8>,
  conventions: Conventions,
) {
  for text in messages(seed) + [joined(picks)] {
    expect is_faithful(text, message.read_items(text, conventions))
  }
}

// Returns whether the next explanation in `words` has the first digit of `value`, or both of a
// teen's.
fn explains(words: [Str], value: Int) -> Bool {
  after = words.join(" ").cut_text("that is ").1 else return false
  var digits = ""
  for word in after.words() {
    digit = word_value(word) else break
    if digit >= 10 { break }
    digits.add("{digit}")
  }

  digits.contains("{if value < 20 { value } else { value / 10 }}")
}

test "the repeat never leaves a word like fifteen or fifty to be told by ear" (
  seed: u64,
  conventions: Conventions,
) {
  heard = listen(messages(seed)[..24].join(". "), conventions, :repeat)
  words = heard.words().list()
  for at, word in words {
    if word_value(word) is some(value) and value >= 13 and value != 20 {
      expect explains(words[at..].first_items(30), value)
    }
  }
}

const values: List<Text> = [
  "",
  "15",
  "3rd",
  "1.5",
  "$5",
  "5 EUR",
  "costs 9.10",
  "3/4/2027",
  "March 4",
  "4 Mar.",
  "the 4th",
  "9am",
  "9 a.m.",
  "10:30",
  "3-5",
  "call 555-0199",
  "serial",
  "serial no.",
  "S/N 0012",
  "serial numbers 15 (left)",
  "serials left:",
  "fifty",
  "a hundred and",
]

// A word that ends in "q" means nothing to any reader, though it may begin like one that does.
test "a plain word is heard in both versions, whatever it stands beside" (
  picks: List<(u8, u8)>,
  conventions: Conventions,
) {
  var text = "", written = List<Text>()
  for (value_pick, word_pick) in picks {
    word = "{bare(pick(cue_words, word_pick)).replace("✓", "é")}q"
    text.add("{pick(values, value_pick)} {word} ")
    written.push(word)
  }

  heard = listen(text, conventions, each(:first, :repeat)).replace(",", "")
  expect heard.words().filter(word => word.ends_with("q")).join(" ") == written.join(" ")
}
