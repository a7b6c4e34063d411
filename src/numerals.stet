// Says whole numbers, and decides which of them the repeat gives digit by digit.

import ./script { Line }
import ./spelling

// What English can say with no word above "million". Longer numbers are spelled out.
pub type Count = Int where 0 <= it <= 999_999_999

// The words that numbers are made of. The teens and the tens from 13 and 30 up are confusable,
// since each pair differs only in a weak last syllable.
pub table Numeral | value: Int | ordinal: Str  | is_confusable: Bool {
  zero            | 0          | "zeroth"      | false
  one             | 1          | "first"       | false
  two             | 2          | "second"      | false
  three           | 3          | "third"       | false
  four            | 4          | "fourth"      | false
  five            | 5          | "fifth"       | false
  six             | 6          | "sixth"       | false
  seven           | 7          | "seventh"     | false
  eight           | 8          | "eighth"      | false
  nine            | 9          | "ninth"       | false
  ten             | 10         | "tenth"       | false
  eleven          | 11         | "eleventh"    | false
  twelve          | 12         | "twelfth"     | false
  thirteen        | 13         | "thirteenth"  | true
  fourteen        | 14         | "fourteenth"  | true
  fifteen         | 15         | "fifteenth"   | true
  sixteen         | 16         | "sixteenth"   | true
  seventeen       | 17         | "seventeenth" | true
  eighteen        | 18         | "eighteenth"  | true
  nineteen        | 19         | "nineteenth"  | true
  twenty          | 20         | "twentieth"   | false
  thirty          | 30         | "thirtieth"   | true
  forty           | 40         | "fortieth"    | true
  fifty           | 50         | "fiftieth"    | true
  sixty           | 60         | "sixtieth"    | true
  seventy         | 70         | "seventieth"  | true
  eighty          | 80         | "eightieth"   | true
  ninety          | 90         | "ninetieth"   | true
  hundred         | 100        | "hundredth"   | false
  thousand        | 1000       | "thousandth"  | false
  million         | 1_000_000  | "millionth"   | false
}

// Finds the numeral of "fifty" or of "fiftieth".
pub fn Numeral.from_word(word: Str) -> Numeral? {
  Numeral.all.first_where(numeral => numeral.name == word or numeral.ordinal == word)
}

// What a listener makes of the words: the groups that a "thousand" or a "million" has closed, and
// the one that's still open.
spec fn understood(said: [Numeral]) -> (Int, Int) {
  last = said.last() else return (0, 0)
  (closed, open) = understood(said[..said.size - 1])
  match last {
    :hundred => (closed, open * 100)
    :thousand => (closed + open * 1000, 0)
    :million => (closed + open * 1_000_000, 0)
    else => (closed, open + last.value)
  }
}

// Says that a number is like fifteen or fifty, in its units, its thousands or its millions.
pub spec fn is_easily_misheard(count: Int) -> Bool {
  ends_in_teen_or_ty(count)
    or ends_in_teen_or_ty(count / 1000)
    or ends_in_teen_or_ty(count / 1_000_000)
}

spec fn ends_in_teen_or_ty(count: Int) -> Bool { 13 <= count % 100 <= 19 or count % 100 >= 30 }

pub spec fn has_teen_or_ty(said: [Numeral]) -> Bool {
  said.any(numeral => 13 <= numeral.value <= 19 or 30 <= numeral.value <= 90)
}

pub spec fn digit_by_digit(digits: [u8]) -> [Text] { ["that", "is"] + spelling.digit_names(digits) }

// What the repeat has to add to a number.
pub spec fn explanation(count: Int) -> [Text] {
  if is_easily_misheard(count) { digit_by_digit(signed_decimal(count)) } else { [] }
}

pub fn numerals(count: Count) -> List<Numeral> {
  claim not result.is_empty()
  claim understood(result).0 + understood(result).1 == count
  claim has_teen_or_ty(result) == is_easily_misheard(count)

  if count == 0 { return [:zero] }
  var said = List<Numeral>()
  if count >= 1_000_000 {
    push_group(edit said, count / 1_000_000)
    said.push(:million)
  }

  if count / 1000 % 1000 > 0 {
    push_group(edit said, count / 1000 % 1000)
    said.push(:thousand)
  }

  push_group(edit said, count % 1000)
  said
}

type Group = Int where 0 <= it <= 999

fn push_group(edit said: List<Numeral>, group: Group) {
  claim if understood(old said).1 == 0 { understood(said) == (understood(old said).0, group) }
  claim said.size >= (old said).size + min(group, 1)
  claim has_teen_or_ty(said) == (has_teen_or_ty(old said) or ends_in_teen_or_ty(group))

  var rest = group % 100
  if group >= 100 {
    said.push(Numeral.all[group / 100])
    said.push(:hundred)
  }

  if rest >= 20 {
    said.push(Numeral.all[Int(Numeral.twenty) + rest / 10 - 2])
    rest %= 10
  }

  if rest > 0 { said.push(Numeral.all[rest]) }
}

pub fn say(said: [Numeral]) -> List<Line> {
  claim script.aside_words(result) == []

  said.map(numeral => Line.say(numeral.name))
}

// Returns the aside that gives `digits` one by one, if they were said with a confusable word.
pub fn clarify(said: [Numeral], digits: Str) -> List<Line> {
  claim result.is_empty()
    == not said.any(numeral => 13 <= numeral.value <= 19 or 30 <= numeral.value <= 90)
  claim script.words_said(result, :first).is_empty()
  claim if not result.is_empty() {
    script.words_said(result, :repeat)
      == ["that", "is"] + digits.char_list().map(c => spelling.character_word(c))
  }

  claim if spelling.is_digits(digits) {
    script.aside_words(result) == if has_teen_or_ty(said) { digit_by_digit(digits) } else { [] }
  }

  if not said.any(numeral => numeral.is_confusable) { return [] }
  words: List<Text> = ["that", "is"]
  [:aside(words + spelling.character_words(digits))]
}

pub fn say_cardinal(count: Count) -> List<Line> {
  // Nobody is left to tell fifteen from fifty by ear alone.
  claim if 13 <= count % 100 <= 19 or count % 100 >= 30 { result.last() is some(:aside(_)) }
  claim script.aside_words(result) == explanation(count)

  said = numerals(count)
  say(said) + clarify(said, "{count}")
}

pub fn say_ordinal(count: Count) -> List<Line> {
  claim script.aside_words(result) == explanation(count)

  said = numerals(count)
  last = said[said.size - 1]
  say(said[..said.size - 1]) + [Line.say(last.ordinal)] + clarify(said, "{count}")
}
