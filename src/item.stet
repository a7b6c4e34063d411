// The things that a message is made of, and how each is said.

import ./dates { Date }
import ./numbers { Number }
import ./numerals { Count, Numeral }
import ./phones { Phone }
import ./prices { Price }
import ./script { Line, Pause, Version }
import ./spacing { Shape, needs_pause, shape_of }
import ./spelling
import ./times { Time }

pub type Item =
  | word(Text)
  // A word of a name that has no recording, and so is said by its letters.
  | spelled(Text)
  | pause(Pause)
  | serial(Text)
  | number(Number)
  | price(Price)
  | date(Date)
  | phone(Phone)
  | time(Time)
  // Follows a number that's written in words, and adds nothing but the repeat's digits.
  | digits_of(List<Numeral>, Count)

pub fn script_of(items: [Item]) -> List<Line> {
  // The script has the items' own lines, and only adds pauses.
  spec own = items.flat_map(item => item.lines())

  claim result.filter(line => line != :pause(:group)) == own.filter(line => line != :pause(:group))
  claim script.words_said(result, :first) == script.words_said(own, :first)
  claim script.words_said(result, :repeat) == script.words_said(own, :repeat)

  var lines = List<Line>(), previous = Shape.other
  for item in items {
    shape = shape_of(item)
    if needs_pause(previous, :space, shape) { lines.push(:pause(:group)) }
    lines.append(item.lines())
    previous = shape
  }

  lines
}

pub spec fn words_of(items: [Item], version: Version) -> [Text] {
  script.words_said(items.flat_map(item => item.lines()), version)
}

// Joins the scripts of a template's stretches and slots, which were each read by themselves.
pub fn script_of_parts(parts: [List<Item>]) -> List<Line> {
  // Each part has the words that it has alone, and only pauses are added.
  claim script.words_said(result, :first) == parts.flat_map(items => words_of(items, :first))
  claim script.words_said(result, :repeat) == parts.flat_map(items => words_of(items, :repeat))

  var lines = List<Line>(), previous = Shape.other
  for at, items in parts {
    invariant script.words_said(lines, :first)
      == parts[..at].flat_map(done => words_of(done, :first))
    invariant script.words_said(lines, :repeat)
      == parts[..at].flat_map(done => words_of(done, :repeat))

    if items.first() is some(first) and needs_pause(previous, :slot_edge, shape_of(first)) {
      lines.push(:pause(:group))
    }

    lines.append(script_of(items))
    if items.last() is some(last) { previous = shape_of(last) }
  }

  lines
}

pub fn Item.lines(self) -> List<Line> {
  claim if self is :word(word) { script.words_said(result, :first) == [word] }
  claim if self is :spelled(word) {
    script.words_said(result, :first) == spelling.letter_names(word)
  }

  claim if self is :phone(phone) and phones.has_only_digits(phone.groups) {
    script.words_said(result, :first) == phones.words_to_dial(phone)
  }

  claim if self is :serial(serial) {
    script.words_said(result, :first) == serial.char_list().map(c => spelling.character_word(c))
  }

  // The repeat gives the very digits of each number that's like fifteen or fifty, and of no other.
  spec added = script.aside_words(result)

  claim if self is :number(number) { added == numbers.explanation(number) }
  claim if self is :price(price) { added == prices.explanation(price) }
  claim if self is :date(date) { added == dates.explanation(date) }
  claim if self is :time(time) { added == times.explanation(time) }
  claim if self is :digits_of(said, count) and numerals.has_teen_or_ty(said) {
    added == numerals.digit_by_digit(signed_decimal(count))
  }

  match self {
    :word(word) => [:say(word)]
    :spelled(word) => spelling.spell_word(word)
    :pause(pause) => [:pause(pause)]
    :serial(serial) => spelling.spell(serial)
    :number(number) => numbers.say(number)
    :price(price) => prices.say(price)
    :date(date) => dates.say(date)
    :phone(phone) => phones.say(phone)
    :time(time) => times.say(time)
    :digits_of(said, count) => numerals.clarify(said, "{count}")
  }
}
