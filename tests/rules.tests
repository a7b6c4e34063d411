// Tries the rules in NOTES.md on generated messages, through the function that C calls.

import ../phone_prompts { prepare, prepare_template, vocabulary }
import ../src/conventions { Conventions }
import ../src/fields { Field, Kind }
import ../src/listening { america }
import ../src/numerals { Count }
import ../src/pacing { Step }
import ../src/prices { Cents }
import ../src/template { Mistakes }
import ./calling { played, unrecorded, unrecorded_in_template }
import ./customer { Paid, price_heard, written_down }
import ./drawing { filled, joined, phone_shapes, pick }

const clips = vocabulary()

fn silence_ms(steps: [Step]) -> Int {
  steps.sum(step => if step is :pause_ms(ms) { ms } else { 0 })
}

fn without_spelling_words(words: [Text]) -> List<Text> {
  var kept = List<Text>(), at = 0
  while at < words.size {
    kept.push(words[at])
    if words[at].strip_prefix("letter_") is some(letter) {
      expect words[at + 1] == "as" and words[at + 2] == "in" and words[at + 3].starts_with(letter)
      at += 3
    }

    at += 1
  }

  kept
}

type Character = zero | digit(u8) | letter(u8) | dash | slash | dot

fn character_text(character: Character) -> Text {
  match character {
    :zero => "0"
    :digit(n) => "{n % 10}"
    :letter(n) => "{Char('A' + n % 26)}"
    :dash => "-"
    :slash => "/"
    :dot => "."
  }
}

test "a customer who writes down what they hear gets their serial number" (
  characters: List<Character>,
  conventions: Conventions,
) {
  serial = characters.map(character_text).join("").trim_chars(ascii_set("-/.")).upper_ascii()
  if serial.is_empty() { return }
  prompts = prepare("Serial number {serial}.", clips, conventions)
  expect played(prompts.first, clips)[2..].map(word => written_down(word)).join("") == serial
  expect without_spelling_words(played(prompts.repeat, clips)) == played(prompts.first, clips)
}

test "the price that's heard is the one that was written" (
  whole: Count,
  cents: Cents,
  has_commas: Bool,
) {
  written = "${if has_commas { whole.with_commas() } else { "{whole}" }}.{cents.zero_pad(2)}"
  heard = played(prepare(written, clips, america).first, clips).join(" ")
  expect price_heard(heard, "USD") == Paid { code: "USD", cents: whole * 100 + cents }
}

test "with the vocabulary recorded, only a message's own words can be missing" (
  picks: List<u8>,
  conventions: Conventions,
) {
  text = joined(picks)
  for word in unrecorded(text, clips, conventions) {
    expect text.lower_ascii().contains(word) and not word.bytes.any(byte => byte.is_digit())
  }
}

fn has_in_order(whole: [Text], part: [Text]) -> Bool {
  var found = 0
  for word in whole {
    if part.get(found) == word { found += 1 }
  }

  found == part.size
}

test "the repeat has all of the first version, and is slower" (
  picks: List<u8>,
  conventions: Conventions,
) {
  text = joined(picks)
  all_clips = clips + unrecorded(text, clips, conventions)
  prompts = prepare(text, all_clips, conventions)
  expect has_in_order(played(prompts.repeat, all_clips), played(prompts.first, all_clips))
  expect prompts.first.is_empty() or silence_ms(prompts.repeat) > silence_ms(prompts.first)
}

test "a customer who writes down what they hear gets their code, whatever stands round it" (
  characters: List<Character>,
  conventions: Conventions,
) {
  code = characters.map(character_text).join("")
  if code.is_empty() { return }
  given = [Field { name: "a", kind: :code, value: code }]
  prompts = prepare_template("At \{a} percent", given, clips, conventions)
  words = played(prompts.first, clips)
  expect words[1..words.size - 1].map(word => written_down(word)).join("") == code
  expect without_spelling_words(played(prompts.repeat, clips)) == words
  expect without_spelling_words(played(prompts.fields[0], clips)) == words[1..words.size - 1]
}

test "whatever is reported for a character of a code can be recorded" {
  for code in 0..0x3000 {
    c = Char.of(u32(code)) else panic("the surrogates come later")
    given = [Field { name: "a", kind: :code, value: "{c}1{c}" }]
    words = unrecorded_in_template("\{a}", given, [], america)
    expect not words.is_empty() and unrecorded_in_template("\{a}", given, words, america) == []
  }
}

test "no template or value ends the call, and recording what's reported is enough" (
  before: Text,
  kind: Kind,
  value: Text,
  after: Text,
  conventions: Conventions,
) {
  (template, given) = ("{before} \{a} {after}", [Field { name: "a", kind, value }])
  words = unrecorded_in_template(template, given, [], conventions) catch Mistakes(_) { return }
  expect unrecorded_in_template(template, given, words, conventions) == []
}

test "a template with no slots is heard as the same message is" (
  picks: List<u8>,
  conventions: Conventions,
) {
  text = joined(picks)
  all_clips = clips + unrecorded(text, clips, conventions)
  as_message = prepare(text, all_clips, conventions)
  as_template = prepare_template(text, [], all_clips, conventions)
  expect as_template.first == as_message.first and as_template.repeat == as_message.repeat
}

// A slot's field, and the stretch before it.
data Drawn { picks: List<u8>, kind: Kind, seed: u64 }

fn drawn_field(name: Str, drawn: Drawn) -> Field {
  shapes: List<Text> = match drawn.kind {
    :code => ["##-##-20##", "1###", "#B ######", "-#."]
    :phone => phone_shapes
    :date => ["20##-11-1#", "19##-03"]
    :count => ["#", "1#", "5#####"]
    :price => ["#", "$1#.##", "-€5##"]
    :text => ["fifty", "serial", "call", "1# March", "costs 1#.##"]
    :name => ["Ng", "J O'Neil-Ray", "Aura 1#", "May"]
  }

  Field { name, kind: drawn.kind, value: filled(pick(shapes, u8(drawn.seed % 251)), drawn.seed) }
}

test "each field and stretch is heard as it is by itself, and a field alone as in the repeat" (
  slots: [Drawn; 3],
  conventions: Conventions,
) {
  given = [0, 1, 2].map(at => drawn_field("{at}", slots[at]))
  stretches = slots.map(drawn => " {joined(drawn.picks)} ")
  template = "{stretches[0]}\{0}{stretches[1]}\{1}{stretches[2]}\{2}"
  names = unrecorded_in_template(template, given, [], conventions)
  whole = prepare_template(template, given, names, conventions)

  var first = List<Text>(), repeat = List<Text>()
  for at, stretch in stretches {
    before = prepare(stretch, names, conventions)
    alone = prepare_template("\{{at}}", given, names, conventions)
    first.append(played(before.first + alone.first, names))
    repeat.append(played(before.repeat + alone.repeat, names))
    expect whole.fields[at] == alone.repeat
  }

  expect played(whole.first, names) == first and played(whole.repeat, names) == repeat
  expect names.all(name => repeat.has(name))  // Only the words that it needs were reported.
  expect has_in_order(repeat, first) and silence_ms(whole.repeat) > silence_ms(whole.first)
}

test "the vocabulary says every field but a text" (drawn: Drawn, conventions: Conventions) {
  if drawn.kind is :text { return }
  _ = prepare_template("\{a}", [drawn_field("a", drawn)], clips, conventions)
}
