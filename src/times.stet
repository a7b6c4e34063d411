// Reads and says times of day, such as 10:30, 9am and 2.15 p.m.

import unicode
import ./notation
import ./numerals
import ./scanner { Scanner }
import ./script { Line }

pub type Hour = Int where 0 <= it <= 23
pub type Minute = Int where 0 <= it <= 59
pub type Half = am | pm
pub data Time { hour: Hour, minute: Minute, half: Half? }

pub fn read_time(edit text: Scanner) -> Time? {
  claim if result is not none { text.rest.size < old text.rest.size }
  claim if result is some(found) { notation.is_time(text.passed(old text), found) }

  hours = text.digits()
  spec from = text
  has_colon = text.skip_before(":", c => c.is_digit())
  minutes = if has_colon or text.skip_before(".", c => c.is_digit()) { text.digits() } else { "00" }
  spec to = text
  if hours.size > 2 or minutes.size != 2 { return none }

  time = Time {
    hour: try Hour.of(try hours.to_int()),
    minute: try Minute.of(try minutes.to_int()),
    half: text.attempt(read_half),
  }

  prove notation.is_time(text.passed(old text), time) by {
    notation.short_digits(hours, time.hour)
    notation.short_digits(minutes, time.minute)
    scanner.passed_in_two(old text, from, to)
    scanner.passed_in_two(old text, to, text)
    notation.time_of_parts(from.passed(old text), to.passed(from), text.passed(to), time)
  }

  is_time = if time.half is none { has_colon } else { 1 <= time.hour <= 12 }
  if is_time { time } else { none }
}

fn read_half(edit text: Scanner) -> Half? {
  claim text.follows(old text)
  claim if result is not none { notation.is_half(text.passed(old text), result) }

  _ = text.skip(" ")
  spec start = text
  word = try text.word()
  spec at_dot = text
  if Half.from_name(word) is some(half) { return half }
  if not (text.skip(".") and text.skip_word(["m"])) { return none }
  spec at_ending = text

  // The last dot of "a.m." is left if it also ends the sentence.
  if not is_at_end_of_sentence(text) { _ = text.skip(".") }

  dotted = try Half.from_name("{word}m")
  prove notation.names_half(text.passed(start), dotted) by {
    notation.half_of_parts(
      at_dot.passed(start),
      at_ending.passed(at_dot)[1..],
      text.passed(at_ending),
      dotted,
    )
    prove text.passed(start)
      == at_dot.passed(start) + "." + at_ending.passed(at_dot)[1..] + text.passed(at_ending)
  }

  dotted
}

fn is_at_end_of_sentence(text: Scanner) -> Bool {
  var ahead = copy text
  _ = ahead.skip(".")
  ahead.skip_blanks()
  ahead.is_at(unicode.is_upper)
}

pub spec fn explanation(time: Time) -> [Text] {
  if time.minute == 0 { return numerals.explanation(time.hour) }
  if numerals.is_easily_misheard(time.hour) or numerals.is_easily_misheard(time.minute) {
    numerals.digit_by_digit(signed_decimal(time.hour) + zero_padded(time.minute, 2))
  } else {
    []
  }
}

pub fn say(time: Time) -> List<Line> {
  claim script.aside_words(result) == explanation(time)

  hour = numerals.numerals(time.hour)
  if time.minute == 0 {
    return numerals.say(hour) + say_ending(time) + numerals.clarify(hour, "{time.hour}")
  }

  minute = numerals.numerals(time.minute)
  oh: List<Line> = if time.minute < 10 { [:say("oh")] } else { [] }
  digits = numerals.clarify(hour + minute, "{time.hour}{time.minute.zero_pad(2)}")
  numerals.say(hour) + oh + numerals.say(minute) + say_ending(time) + digits
}

fn say_ending(time: Time) -> List<Line> {
  match time.half {
    some(:am) => [:say("letter_a"), :say("letter_m")]
    some(:pm) => [:say("letter_p"), :say("letter_m")]
    none if time.minute > 0 => []
    none => [:say(if 1 <= time.hour <= 12 { "o'clock" } else { "hundred" })]
  }
}
