// Reads and says the numbers that are just quantities, such as 15, 1,500, 2.5 and 3rd.

import ./borders
import ./notation
import ./numerals { Count }
import ./scanner { Scanner }
import ./script { Line }
import ./spelling

// `places` is the digits after the point, as they were written.
pub data Quantity { whole: Count, places: Text = "" }

pub type Number = cardinal(Quantity) | ordinal(Count)

// Digits with a leading zero, or too many to write without commas, identify something and don't
// count it. Near the word "serial", so do shorter ones.
pub fn read_number(edit text: Scanner, is_near_serial: Bool) -> Number? {
  claim if result is not none { text.rest.size < old text.rest.size }
  claim if result is some(number) { notation.is_number(text.passed(old text), number) }

  var ahead = copy text
  digits = ahead.digits()
  quantity = try read_quantity(edit text, :comma)
  is_bare = text.rest.size == ahead.rest.size
  if is_bare and digits.size <= 4 and text.skip_word([ordinal_ending(quantity.whole)]) {
    return :ordinal(quantity.whole)
  }

  if is_bare and digits.size > (if is_near_serial { 2 } else { 4 }) { return none }
  :cardinal(quantity)
}

// What may stand between a number's thousands.
pub table Joint | mark: Str {
  comma         | ","
  space         | " "
}

pub fn read_quantity(edit text: Scanner, joint: Joint) -> Quantity? {
  claim if result is not none { text.rest.size < old text.rest.size }
  claim if result is some(found) { spelling.is_digits(found.places) }
  claim text.follows(old text)
  claim if result is some(found) {
    notation.is_quantity(text.passed(old text), found.whole, found.places, joint.mark[0])
  }

  if may_begin_with_point(text) and text.skip_before(".", c => c.is_digit()) {
    return Quantity { whole: 0, places: text.digits() }
  }

  whole = try read_whole(edit text, joint)
  Quantity {
    whole,
    places: if text.skip_before(".", c => c.is_digit()) { text.digits() } else { "" },
  }
}

fn read_whole(edit text: Scanner, joint: Joint) -> Count? {
  claim if result is not none { text.rest.size < old text.rest.size }
  claim text.follows(old text)
  claim if result is some(whole) {
    notation.is_whole(text.passed(old text), whole, joint.mark[0])
  }

  var digits = text.digits()
  if digits.size > 1 and digits.starts_with("0") { return none }
  if digits.size <= 3 and digits != "0" and not digits.is_empty() {
    loop {
      invariant text.follows(old text)
        and notation.without(text.passed(old text), joint.mark[0]) == digits

      spec before = text.passed(old text)
      group = text.attempt(ahead => read_thousands(edit ahead, joint)) else break
      proof notation.one_more_group(before, joint.mark[0], group)
      digits.add(group)
    }
  }

  whole = try Count.of(try digits.to_int())
  prove digits == signed_decimal(whole) by { one_decimal(digits) }
  prove notation.without(text.passed(old text), joint.mark[0]) == digits
  whole
}

fn read_thousands(edit text: Scanner, joint: Joint) -> Text? {
  claim if result is some(group) {
    old text.rest == joint.mark + group + text.rest
      and spelling.is_digits(group)
      and group.size == 3
  }

  if text.is_at_tab() or not text.skip(joint.mark) { return none }
  group = text.digits()
  if group.size == 3 { group } else { none }
}

// Returns whether a point here would begin a number, as that of ".5" or "-.5" does.
fn may_begin_with_point(text: Scanner) -> Bool {
  text.rest.starts_with(".") and (borders.before(text).may_begin_number() or text.previous() == '-')
}

fn ordinal_ending(count: Count) -> Str {
  match (count / 10 % 10, count % 10) {
    (1, _) => "th"
    (_, 1) => "st"
    (_, 2) => "nd"
    (_, 3) => "rd"
    else => "th"
  }
}

pub spec fn explanation(number: Number) -> [Text] {
  match number {
    :ordinal(whole) | :cardinal(Quantity { whole, .. }) => numerals.explanation(whole)
  }
}

pub fn say(number: Number) -> List<Line> {
  claim script.aside_words(result) == explanation(number)

  match number {
    :ordinal(count) => numerals.say_ordinal(count)
    :cardinal(Quantity { whole, places }) => numerals.say_cardinal(whole) + say_places(places)
  }
}

fn say_places(places: Str) -> List<Line> {
  claim script.aside_words(result) == []

  if places.is_empty() { return [] }
  [Line.say("point")] + places.char_list().map(digit => Line.say(spelling.character_word(digit)))
}
