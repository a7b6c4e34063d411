// A customer who listens to what the C program would play, and understands English numbers. None of
// this uses the library's tables, so that a slip in one of them isn't shared.

import ../phone_prompts { prepare }
import ../src/conventions { Conventions }
import ../src/script { Version }
import ./calling { unrecorded }

// Returns the words that are played, with a comma for each pause of the first version.
pub fn listen(text: Str, conventions: Conventions, version: Version = :first) -> Text {
  clips = unrecorded(text, [], conventions)
  prompts = prepare(text, clips, conventions)

  var heard = ""
  for step in if version is :first { prompts.first } else { prompts.repeat } {
    match step {
      :clip(clip) => heard.add(" {clips[clip]}")
      :pause_ms(_) => if version is :first { heard.add(",") }
    }
  }

  heard.trim().trim_suffix(",")
}

const small_words = "zero one two three four five six seven eight nine ten eleven twelve thirteen fourteen fifteen sixteen seventeen eighteen nineteen"
const tens_words = "twenty thirty forty fifty sixty seventy eighty ninety"

pub const months: List<Text> = [
  "january", "february", "march", "april", "may", "june", "july", "august", "september", "october",
  "november", "december",
]

fn as_cardinal(word: Str) -> Text {
  match word {
    "first" => "one"
    "second" => "two"
    "third" => "three"
    "fifth" => "five"
    "eighth" => "eight"
    "ninth" => "nine"
    "twelfth" => "twelve"
    else => word.replace("ieth", "y").trim_suffix("th")
  }
}

// The value of a word below "hundred", such as "fifty" or "fiftieth".
pub fn word_value(word: Str) -> Int? {
  cardinal = as_cardinal(word)
  if small_words.words().list().find(cardinal) is some(small) { return small }
  20 + 10 * try tens_words.words().list().find(cardinal)
}

pub fn number_heard(words: Str) -> Int {
  var total = 0, group = 0
  for word in words.words() {
    match as_cardinal(word) {
      "hundred" => group *= 100
      "thousand" => (total, group) = (total + group * 1000, 0)
      "million" => (total, group) = (total + group * 1_000_000, 0)
      else => {
        value = word_value(word) else panic("{word} isn't a number")

        // "One twenty" isn't 21.
        expect group % 100 == 0 or (group % 100 >= 20 and group % 10 == 0 and value < 10)
        group += value
      }
    }
  }

  total + group
}

pub fn digits_heard(words: Str) -> Text {
  digits = words.words().map(word => number_heard(word))
  expect digits.all(digit => digit < 10)
  digits.map(digit => "{digit}").join("")
}

// What the customer writes down on hearing one character of a serial number.
pub fn written_down(word: Str) -> Text {
  if word.strip_prefix("letter_") is some(letter) { return letter.upper_ascii() }
  match word {
    "dash" => "-"
    "slash" => "/"
    "dot" => "."
    else => "{small_words.words().list()[..10].find(word) else panic("{word} isn't a character")}"
  }
}

pub data Paid { code: Text, cents: Int }

// Cents alone don't tell dollars from euros, so then the customer takes them for `likely_code`.
pub fn price_heard(heard: Str, likely_code: Str) -> Paid {
  var paid = Paid { code: likely_code, cents: 0 }
  for part in heard.split_text(" and ") {
    (number, unit) = part.cut_last(' ')
    expect number.words().all(word => as_cardinal(word) == word)  // "Fifth dollars" is no price.
    count = number_heard(number)
    match (unit else "", count == 1) {
      ("dollar", true) | ("dollars", false) => paid = Paid { code: "USD", cents: count * 100 }
      ("pound", true) | ("pounds", false) => paid = Paid { code: "GBP", cents: count * 100 }
      ("euro", true) | ("euros", false) => paid = Paid { code: "EUR", cents: count * 100 }
      ("penny", true) | ("pence", false) if paid.code == "GBP" => paid.cents += count
      ("cent", true) | ("cents", false) if paid.code != "GBP" => paid.cents += count
      else => panic("{heard} isn't a price")
    }
  }

  paid
}
