// Says whole numbers, and decides which of them the repeat gives digit by digit.

import ./script { Line }
import ./spelling

// What English can say with no word above "million". Longer numbers are spelled out.
pub type Count = Int where 0 <= it <= 999_999_999

// The words that numbers are made of. The teens and the tens from 13 and 30 up are confusable,
// since each pair differs only in a weak last syllable.
pub table Numeral | value: Int | ordinal: Str  | is_confusable: Bool {
  zero            | 0          | "zeroth"      | false
  one             | 1          | "first"       | false
  two             | 2          | "second"      | false
  three           | 3          | "third"       | false
  four            | 4          | "fourth"      | false
  five            | 5          | "fifth"       | false
  six             | 6          | "sixth"       | false
  seven           | 7          | "seventh"     | false
  eight           | 8          | "eighth"      | false
  nine            | 9          | "ninth"       | false
  ten             | 10         | "tenth"       | false
  eleven          | 11         | "eleventh"    | false
  twelve          | 12         | "twelfth"     | false
  thirteen        | 13         | "thirteenth"  | true
  fourteen        | 14         | "fourteenth"  | true
  fifteen         | 15         | "fifteenth"   | true
  sixteen         | 16         | "sixteenth"   | true
  seventeen       | 17         | "seventeenth" | true
  eighteen        | 18         | "eighteenth"  | true
  nineteen        | 19         | "nineteenth"  | true
  twenty          | 20         | "twentieth"   | false
  thirty          | 30         | "thirtieth"   | true
  forty           | 40         | "fortieth"    | true
  fifty           | 50         | "fiftieth"    | true
  sixty           | 60         | "sixtieth"    | true
  seventy         | 70         | "seventieth"  | true
  eighty          | 80         | "eightieth"   | true
  ninety          | 90         | "ninetieth"   | true
  hundred         | 100        | "hundredth"   | false
  thousand        | 1000       | "thousandth"  | false
  million         | 1_000_000  | "millionth"   | false
}

pub fn numerals(count: Count) -> List<Numeral> {
  if count == 0 { return [:zero] }
  scaled(count / 1_000_000, :million)
    + scaled(count / 1000 % 1000, :thousand)
    + hundreds(count % 1000)
}

type Group = Int where 0 <= it <= 999

fn scaled(group: Group, scale: Numeral) -> List<Numeral> {
  if group == 0 { [] } else { hundreds(group) + [scale] }
}

fn hundreds(group: Group) -> List<Numeral> {
  var said = List<Numeral>(), rest = group % 100
  if group >= 100 { said.extend([Numeral.all[group / 100], :hundred]) }
  if rest >= 20 {
    said.push(Numeral.all[Int(Numeral.twenty) + rest / 10 - 2])
    rest %= 10
  }

  if rest > 0 { said.push(Numeral.all[rest]) }
  said
}

pub fn say(said: [Numeral]) -> List<Line> { said.map(numeral => Line.say(numeral.name)) }

// Returns the aside that gives `digits` one by one, if they were said with a confusable word.
pub fn clarify(said: [Numeral], digits: Str) -> List<Line> {
  if not said.any(numeral => numeral.is_confusable) { return [] }
  words: List<Text> = ["that", "is"]
  [:aside(words + digits.char_list().map(spelling.character_word))]
}

pub fn say_cardinal(count: Count) -> List<Line> {
  said = numerals(count)
  say(said) + clarify(said, "{count}")
}

pub fn say_ordinal(count: Count) -> List<Line> {
  said = numerals(count)
  last = said[said.size - 1]
  say(said[..said.size - 1]) + [Line.say(last.ordinal)] + clarify(said, "{count}")
}
