// Says a serial number or a word one character at a time.

import unicode
import ./script { Line }

const digit_words: [Str; 10] = [
  "zero", "one", "two", "three", "four", "five", "six", "seven", "eight", "nine",
]

pub const alphabet: [Str; 26] = [
  "alpha", "bravo", "charlie", "delta", "echo", "foxtrot", "golf", "hotel", "india", "juliet",
  "kilo", "lima", "mike", "november", "oscar", "papa", "quebec", "romeo", "sierra", "tango",
  "uniform", "victor", "whiskey", "xray", "yankee", "zulu",
]

// The claims have their own names for the digits, so that they'd notice a slip in `digit_words`.
pub spec fn digit_name(digit: Int) -> Text {
  match digit {
    0 => "zero"
    1 => "one"
    2 => "two"
    3 => "three"
    4 => "four"
    5 => "five"
    6 => "six"
    7 => "seven"
    8 => "eight"
    9 => "nine"
    else => ""
  }
}

pub spec fn digit_names(digits: [u8]) -> [Text] { digits.map(digit => digit_name(digit - '0')) }

pub spec fn is_digits(text: [u8]) -> Bool {
  every byte in text { '0' <= byte <= '9' }
}

pub fn character_words(text: Str) -> List<Text> {
  claim if is_digits(text) { result == digit_names(text) }

  text.char_list().map(character_word)
}

pub fn spell(serial: Str) -> List<Line> {
  // Apart from the asides, there's one word for each character, in order.
  claim script.words_said(result, :first) == serial.char_list().map(c => character_word(c))

  spell_characters(serial.char_list())
}

pub spec fn letter_names(word: Str) -> [Text] {
  word.char_list().filter(c => unicode.is_letter(c)).map(c => character_word(c))
}

// Besides its letters, a word may have apostrophes, and the dot that İ keeps in lower case.
pub fn spell_word(word: Str) -> List<Line> {
  claim script.words_said(result, :first) == letter_names(word)

  spell_characters(word.char_list().filter(unicode.is_letter))
}

fn spell_characters(characters: [Char]) -> List<Line> {
  claim script.words_said(result, :first) == characters.map(c => character_word(c))

  [Line.pause(:group)] + characters.flat_map(spell_character) + [Line.pause(:group)]
}

fn spell_character(c: Char) -> List<Line> {
  claim script.words_said(result, :first) == [character_word(c)]

  var lines: List<Line> = [:say(character_word(c))]
  if c.lower_ascii() is 'a'..='z' {
    lines.push(:aside(["as", "in", alphabet[Int(c.lower_ascii()) - Int('a')]]))
  }

  lines.push(:pause(:character))
  lines
}

// A letter has a clip of its own, such as letter_a, since the word "a" doesn't sound like it.
pub fn character_word(c: Char) -> Text {
  claim if c is '0'..='9' { result == digit_name(Int(c) - Int('0')) }
  claim if c is 'a'..='z' | 'A'..='Z' { result == "letter_{c.lower_ascii()}" }

  if c.to_digit(10) is some(digit) { return digit_words[digit] }
  if symbol_word(c) is some(word) { return word }
  if unicode.is_letter(c) { "letter_{unicode.lower_char(c)}" } else { "{unicode.lower_char(c)}" }
}

fn symbol_word(symbol: Char) -> Str? {
  match symbol {
    '-' => "dash"
    '/' => "slash"
    '.' => "dot"
    ',' => "comma"
    ':' => "colon"
    // A clip's name drops punctuation, so these couldn't be recorded under their own signs.
    ';' => "semicolon"
    '?' => "question_mark"
    '!' => "exclamation_mark"
    '_' => "underscore"
    '#' => "hash"
    '*' => "star"
    '+' => "plus"
    else => none
  }
}
