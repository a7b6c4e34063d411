// Tries the rules in NOTES.md on generated messages, through the function that C calls.

import ../phone_prompts { prepare, vocabulary }
import ../src/conventions { Conventions }
import ../src/item { Item }
import ../src/listening { america }
import ../src/message
import ../src/numerals { Count }
import ../src/pacing { Step }
import ../src/prices { Cents }

const clips = vocabulary()

fn played(steps: [Step], names: [Text] = clips) -> List<Text> {
  steps.filter_map(step => if step is :clip(clip) { names[clip] } else { none })
}

fn silence_ms(steps: [Step]) -> Int {
  steps.sum(step => if step is :pause_ms(ms) { ms } else { 0 })
}

// What a customer would write down on hearing a word. This doesn't use the library's tables.
fn written_down(word: Str) -> Text {
  if word.strip_prefix("letter_") is some(letter) { return letter.upper_ascii() }
  names = "zero one two three four five six seven eight nine dash slash dot".words().list()
  "{Char("0123456789-/."[names.find(word) else panic("{word} isn't a character")])}"
}

fn without_spelling_words(words: [Text]) -> List<Text> {
  var kept = List<Text>(), at = 0
  while at < words.size {
    kept.push(words[at])
    if words[at].strip_prefix("letter_") is some(letter) {
      expect words[at + 1] == "as" and words[at + 2] == "in" and words[at + 3].starts_with(letter)
      at += 3
    }

    at += 1
  }

  kept
}

type Character = zero | digit(u8) | letter(u8) | dash | slash | dot

fn character_text(character: Character) -> Text {
  match character {
    :zero => "0"
    :digit(n) => "{n % 10}"
    :letter(n) => "{Char('A' + n % 26)}"
    :dash => "-"
    :slash => "/"
    :dot => "."
  }
}

test "a customer who writes down what they hear gets their serial number" (
  characters: List<Character>,
  conventions: Conventions,
) {
  serial = characters.map(character_text).join("").trim_chars(ascii_set("-/.")).upper_ascii()
  if serial.is_empty() { return }
  prompts = prepare("Serial number {serial}.", clips, conventions)
  expect played(prompts.first)[2..].map(word => written_down(word)).join("") == serial
  expect without_spelling_words(played(prompts.repeat)) == played(prompts.first)
}

const small_words = "zero one two three four five six seven eight nine ten eleven twelve thirteen fourteen fifteen sixteen seventeen eighteen nineteen"
const tens_words = "twenty thirty forty fifty sixty seventy eighty ninety"

fn cents_heard(words: [Text]) -> Int {
  var cents = 0, total = 0, group = 0
  for word in words {
    match word {
      "and" => {}
      "hundred" => group *= 100
      "thousand" => (total, group) = (total + group * 1000, 0)
      "million" => (total, group) = (total + group * 1_000_000, 0)
      "dollar" | "dollars" => (cents, total, group) = (cents + (total + group) * 100, 0, 0)
      "cent" | "cents" => (cents, group) = (cents + group, 0)
      else => group += small_words.words().list().find(word)
        else (20 + 10 * (tens_words.words().list().find(word) else panic("{word}?")))
    }
  }

  cents
}

test "the price that's heard is the one that was written" (
  whole: Count,
  cents: Cents,
  has_commas: Bool,
) {
  written = "${if has_commas { whole.with_commas() } else { "{whole}" }}.{cents.zero_pad(2)}"
  expect cents_heard(played(prepare(written, clips, america).first)) == whole * 100 + cents
}

// Random text seldom looks like a value, so messages are made by joining these.
const fragments: List<Text> = [
  " ", " ", " ", " ", "-", "-", "/", ".", ",", ":", "(", ")", "+", "#", "%", "\n", "$", "€", "0",
  "00", "1", "3", "03", "12", "15", "50", "555", "000", "0199", "2027", "987654321", "3/4/2027",
  "10:30", "555-010-0199", "49.95", "B", "3rd ", " am ", " serial ", " numbers ", " is ", " call ",
  " costs ", " on ", " days ", " dollars ", " fifty ", " hundred ",
]

fn joined(picks: [u8]) -> Text { picks.map(pick => fragments[pick % fragments.size]).join("") }

fn unrecorded(text: Str, conventions: Conventions) -> List<Text> {
  _ = prepare(text, clips, conventions) catch e { return e.words }
  []
}

test "with the vocabulary recorded, only a message's own words can be missing" (
  picks: List<u8>,
  conventions: Conventions,
) {
  text = joined(picks)
  for word in unrecorded(text, conventions) {
    expect text.lower_ascii().contains(word) and not word.bytes.any(byte => byte.is_digit())
  }
}

fn has_in_order(whole: [Text], part: [Text]) -> Bool {
  var found = 0
  for word in whole {
    if part.get(found) == word { found += 1 }
  }

  found == part.size
}

test "the repeat has all of the first version, and is slower" (
  picks: List<u8>,
  conventions: Conventions,
) {
  text = joined(picks)
  all_clips = clips + unrecorded(text, conventions)
  prompts = prepare(text, all_clips, conventions)
  expect has_in_order(played(prompts.repeat, all_clips), played(prompts.first, all_clips))
  expect prompts.first.is_empty() or silence_ms(prompts.repeat) > silence_ms(prompts.first)
}

fn digits_in(item: Item) -> Text {
  match item {
    :serial(serial) => serial
    :number(:cardinal(quantity)) => "{quantity.whole}{quantity.places}"
    :number(:ordinal(count)) => "{count}"
    :price(price) => "{price.whole}{price.cents}"
    :date(date) => "{Int(date.month) + 1}{date.day else 0}{date.year else 0}"
    :phone(phone) => phone.groups.join("")
    :time(time) => "{time.hour}{time.minute}"
    :word(_) | :pause(_) | :digits_of(_, _) => ""
  }
}

// Zeros are left out, since a date or a price may lose those that only pad it.
fn other_digits(text: Str) -> List<u8> { text.bytes.filter(byte => byte is '1'..='9').sorted() }

test "however digits are read, none is lost or made up" (
  picks: List<u8>,
  conventions: Conventions,
) {
  text = joined(picks)
  expect other_digits(message.read_items(text, conventions).map(digits_in).join(""))
    == other_digits(text)
}
