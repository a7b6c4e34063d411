// The things that a message is made of, and how each is said.

import ./dates { Date }
import ./numbers { Number }
import ./numerals { Count, Numeral }
import ./phones { Phone }
import ./prices { Price }
import ./script { Line, Pause, Version }
import ./spelling
import ./times { Time }

pub type Item =
  | word(Text)
  // A word of a name that has no recording, and so is said by its letters.
  | spelled(Text)
  | pause(Pause)
  | serial(Text)
  | number(Number)
  | price(Price)
  | date(Date)
  | phone(Phone)
  | time(Time)
  // Follows a number that's written in words, and adds nothing but the repeat's digits.
  | digits_of(List<Numeral>, Count)

pub fn script_of(items: [Item]) -> List<Line> {
  // The script has the items' own lines, and only adds pauses.
  spec own = items.flat_map(item => item.lines())

  claim result.filter(line => line != :pause(:group)) == own.filter(line => line != :pause(:group))
  claim script.words_said(result, :first) == script.words_said(own, :first)
  claim script.words_said(result, :repeat) == script.words_said(own, :repeat)

  var lines = List<Line>()
  for at, item in items {
    if at > 0 and run_together(items[at - 1], item) { lines.push(:pause(:group)) }
    lines.append(item.lines())
  }

  lines
}

// With no pause, "100 $15" is heard as $115. But "twenty five" and "2 million" are each one number.
fn run_together(first: Item, second: Item) -> Bool {
  is_in_words = first is :digits_of(_, _) or numeral_of(first) is not none
  is_in_digits = first is :number(_) | :date(_) | :time(_) | :price(Price { currency: none, .. })
  match second {
    :number(_) | :price(_) | :time(_) => is_in_digits or is_in_words
    else => is_in_digits and numeral_of(second) is some(numeral) and numeral.value < 100
  }
}

pub spec fn words_of(items: [Item], version: Version) -> [Text] {
  script.words_said(items.flat_map(item => item.lines()), version)
}

// Joins the scripts of a template's stretches and slots, which were each read by themselves.
pub fn script_of_parts(parts: [List<Item>]) -> List<Line> {
  // Each part has the words that it has alone, and only pauses are added.
  claim script.words_said(result, :first) == parts.flat_map(items => words_of(items, :first))
  claim script.words_said(result, :repeat) == parts.flat_map(items => words_of(items, :repeat))

  var lines = List<Line>(), is_after_number = false
  for at, items in parts {
    invariant script.words_said(lines, :first)
      == parts[..at].flat_map(done => words_of(done, :first))
    invariant script.words_said(lines, :repeat)
      == parts[..at].flat_map(done => words_of(done, :repeat))

    if is_after_number and items.first() is some(first) and begins_number(first) {
      lines.push(:pause(:group))
    }

    lines.append(script_of(items))
    if items.last() is some(last) { is_after_number = ends_number(last) }
  }

  lines
}

// These go further than `run_together`, since values on two sides of a slot's edge are known to be
// two. Otherwise "{fee} {n}" could be "fifteen dollars fifty". But "{n} million" is still one.
fn begins_number(item: Item) -> Bool {
  is_value(item) or (numeral_of(item) is some(numeral) and numeral.value < 100)
}

fn ends_number(item: Item) -> Bool {
  is_value(item) or item is :digits_of(_, _) or numeral_of(item) is not none
}

// A serial or a phone number has pauses of its own.
fn is_value(item: Item) -> Bool { item is :number(_) | :price(_) | :date(_) | :time(_) }

fn numeral_of(item: Item) -> Numeral? {
  if item is :word(word) { Numeral.from_word(word) } else { none }
}

pub fn Item.lines(self) -> List<Line> {
  claim if self is :word(word) { script.words_said(result, :first) == [word] }
  claim if self is :spelled(word) {
    script.words_said(result, :first) == spelling.letter_names(word)
  }

  claim if self is :phone(phone) and phones.has_only_digits(phone.groups) {
    script.words_said(result, :first) == phones.words_to_dial(phone)
  }

  claim if self is :serial(serial) {
    script.words_said(result, :first) == serial.char_list().map(c => spelling.character_word(c))
  }

  claim if self is :number(:cardinal(quantity))
      and (13 <= quantity.whole % 100 <= 19 or quantity.whole % 100 >= 30) {
    result.any(line => line is :aside(_))
  }

  // The repeat gives the very digits of each number that's like fifteen or fifty, and of no other.
  spec added = script.aside_words(result)

  claim if self is :number(number) { added == numbers.explanation(number) }
  claim if self is :price(price) { added == prices.explanation(price) }
  claim if self is :date(date) { added == dates.explanation(date) }
  claim if self is :time(time) { added == times.explanation(time) }
  claim if self is :digits_of(said, count) and numerals.has_teen_or_ty(said) {
    added == numerals.digit_by_digit(signed_decimal(count))
  }

  match self {
    :word(word) => [:say(word)]
    :spelled(word) => spelling.spell_word(word)
    :pause(pause) => [:pause(pause)]
    :serial(serial) => spelling.spell(serial)
    :number(number) => numbers.say(number)
    :price(price) => prices.say(price)
    :date(date) => dates.say(date)
    :phone(phone) => phones.say(phone)
    :time(time) => times.say(time)
    :digits_of(said, count) => numerals.clarify(said, "{count}")
  }
}
