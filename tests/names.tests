// Tries name fields through the function that C calls.

import ../phone_prompts { TemplatePrompts, Unrecorded, prepare_template, vocabulary }
import ../src/fields { Field }
import ../src/listening { america }
import ../src/pacing { Step }
import ../src/template { Mistakes }
import ./calling { Heard, hear, played, unrecorded_in_template }
import ./drawing { pick }

fn name(slot: Str, value: Str) -> Field { Field { name: slot, kind: :name, value } }

// The clips are the vocabulary and those that are added.
fn hear_with(template: Str, given: [Field], added: [Text] = []) -> Heard {
  hear(template, given, vocabulary() + added)
}

test "a word of a name is spelled until it's recorded" {
  given = [name("who", "Ann Ng")]
  expect hear_with("Hello \{who}.", given, ["hello", "ann"]) == Heard {
    first: "hello ann | N G",
    repeat: "hello ann N as in november G as in golf",
    alone: ["ann N as in november G as in golf"],
    spelled: ["ng"],
  }

  expect hear_with("Hello \{who}.", given, ["hello", "ann", "Ng"])
    == Heard { first: "hello ann Ng", repeat: "hello ann Ng", alone: ["ann Ng"] }
}

test "an apostrophe is silent, and a hyphen parts two words" {
  heard = hear_with("\{who}", [name("who", "O’NEIL-Ray")])
  expect heard.first == "O N E I L | R A Y" and heard.spelled == ["o'neil", "ray"]
}

test "one clip may say several of a name's words" {
  expect hear_with("\{town}", [name("town", "San Jose")], ["San Jose"])
    == Heard { first: "San Jose", repeat: "San Jose", alone: ["San Jose"] }

  heard = hear_with("\{town}", [name("town", "San Mateo")], ["San Jose"])
  expect heard.first == "S A N | M A T E O" and heard.spelled == ["san", "mateo"]
}

test "a name's numbers and lone letters are read as a text's are" {
  (template, given) =
    ("\{aid} for \{who} and \{who}", [name("who", "J Aura"), name("aid", "Aura 15")])
  heard = hear_with(template, given, ["for"])
  expect heard.first == "A U R A | fifteen for | J | A U R A | and | J | A U R A"
  expect heard.spelled == ["aura"]
  expect heard.alone[1].ends_with("A as in alpha fifteen that is one five")

  clips = vocabulary().filter(word => word != "fifteen") + [Text("for")]
  expect prepare_template(template, given, clips, america) fails Unrecorded { words: ["fifteen"] }
}

test "a letter's name that has no recording is reported" {
  given = [name("who", each("José", "JOSE\u{301}"))]
  expect hear_with("Hello \{who}", given) fails Unrecorded { words: ["hello", "letter_é"] }
  heard = hear_with("Hello \{who}", given, ["hello", "letter_é"])
  expect heard.first == "hello | J O S é" and heard.spelled == ["josé"]
}

test "a word of the vocabulary or a symbol that has no recording is reported" {
  clips = vocabulary().filter(word => word is not "may" | "victor" | "and")
  expect prepare_template(
    "\{a}",
    [name("a", "Victor & May Ng ✓")],
    clips,
    america,
  ) fails Unrecorded { words: ["victor", "and", "may", "✓"] }
}

test "a text or a stretch isn't spelled, even where a name has the same word" {
  (a, b) = (name("a", "Ng"), Field { name: "b", kind: :text, value: "Ng" })
  expect hear_with(each("\{a} \{b}", "\{a} Ng"), [a, b]) fails Unrecorded { words: ["ng"] }
  expect hear_with("\{a} \{b}", [a, Field { name: "b", kind: :count, value: "2" }]).first
    == "N G | two"
}

test "a name of only spaces doesn't fit" {
  expect hear_with("\{a}", [name("a", "  ")]) fails Mistakes { list: [:misfit("a")] }
}

test "a name that no slot names is ignored" {
  given = [Field { name: "n", kind: :count, value: "2" }, name("who", "Ng")]
  expect prepare_template("\{n}", given, ["two"], america) == TemplatePrompts {
    first: [:clip(0)],
    repeat: [:clip(0), :pause_ms(200)],
    fields: [[:clip(0), :pause_ms(200)], []],
    spelled: [],
  }
}

test "a spelled word has a serial's pauses, and none after every fourth letter" {
  as_name = prepare_template("At \{a} at", [name("a", "Featherstone")], vocabulary(), america)
  as_serial = prepare_template("SN FEATHERSTONE at", [], vocabulary(), america)
  expect as_name.first[1..] == as_serial.first[2..]
  expect as_name.repeat[1..] == as_serial.repeat[3..]
}

test "a phrase may span a slot's edge, but only if the name can be played alone too" {
  given = [name("who", "Ng")]
  expect hear_with("Hello \{who}", given, ["Hello Ng", "Ng"])
    == Heard { first: "Hello Ng", repeat: "Hello Ng", alone: ["Ng"] }

  expect hear_with("Hello \{who}", given, ["Hello Ng", "hello"]) == Heard {
    first: "hello | N G",
    repeat: "hello N as in november G as in golf",
    alone: ["N as in november G as in golf"],
    spelled: ["ng"],
  }
}

test "a word that the repeat has to spell is spelled in the first version too" {
  heard = hear_with("\{aid}", [name("aid", "Aura 15 Pro")], ["Aura fifteen Pro", "Aura"])
  expect heard.first == "Aura fifteen | P R O" and heard.spelled == ["pro"]
}

test "spelled words are listed in the order that they're heard, and not in the fields' order" {
  given = [name("a", "Ng Lee"), name("b", "Wu NG"), name("ignored", "Ray")]
  expect hear_with("\{b}, \{a}, \{b}", given).spelled == ["wu", "ng", "lee"]
}

test "a lone letter is only listed if a text would have it as a word" {
  heard = hear_with("\{a}", [name("a", "J A B7")])
  expect heard.first == "J | A | B seven" and heard.spelled == ["a"]
}

// None of these is in the vocabulary.
const surnames: List<Text> = ["Ng", "San", "O'Neil", "FEATHERSTONE"]

fn surname(choice: u8) -> Text { pick(surnames, choice) }

// A customer follows the steps along the words of their name, and notes those that are spelled.
fn follow(steps: [Step], clips: [Text], words: [Text]) -> List<(Int, Text)> {
  heard = played(steps, clips).flat_map(clip => clip.lower_ascii().words().map(word => Text(word)))
  var spelled = List<(Int, Text)>(), next = 0
  for at, word in words {
    if heard[next] == word {
      next += 1
      continue
    }

    spelled.push((at, word))
    for letter in word.replace("'", "").char_list() {
      expect heard[next] == "letter_{letter}"
      next += if heard.get(next + 1) == "as" { 4 } else { 1 }
    }
  }

  expect next == heard.size
  spelled
}

test "whatever is recorded, each word is played or spelled in full, and just the spelled are listed" (
  first: u8,
  more: List<u8>,
  phrases: List<List<u8>>,
) {
  value = ([first] + more).map(surname).join(" ")
  words = value.lower_ascii().words().map(word => Text(word))
  added = phrases.map(phrase => phrase.first_items(3).map(surname).join(" "))
  clips = vocabulary() + added
  prompts = prepare_template("\{a} \{a}", [name("a", value)], clips, america)

  spelled = follow(prompts.fields[0], clips, words)
  twice = spelled + spelled.map(((at, word)) => (at + words.size, Text(word)))
  expect follow(prompts.first, clips, words + words) == twice
  expect follow(prompts.repeat, clips, words + words) == twice
  expect prompts.spelled == Set.of(spelled.map(((_, word)) => Text(word))).keys()
  expect not added.any(clip => prompts.spelled.has(clip.lower_ascii()))
}

const fragments: List<Text> = [
  " ", " ", " ", "-", "'", ". ", ", ", "/", "&", "Ng", "San", "Jose", "May", "A", "J", "15", "2",
  "fifty", "$1.50", "SN ", "3/4/2027",
]

test "a name spells just the words that a text would lack, and is that text once they're recorded" (
  picks: List<u8>,
  phrases: List<List<u8>>,
) {
  as_name = name("a", "{picks.map(choice => pick(fragments, choice)).join("")}.")
  as_text = Field { ..as_name, kind: :text }

  // A symbol in a serial, such as the & of "SN Ng&15", needs a recording in a name too.
  clips = vocabulary()
    + ["&", "$", "'", "Jose fifteen Ng", "two San"].map(clip => Text(clip))
    + phrases.map(phrase => phrase.first_items(2).map(choice => pick(fragments, choice)).join(" "))

  lacking = unrecorded_in_template("\{a}", [as_text], clips)
  expect prepare_template("\{a}", [as_name], clips, america).spelled.sorted() == lacking.sorted()
  expect prepare_template("\{a}", [as_name], clips + lacking, america)
    == prepare_template("\{a}", [as_text], clips + lacking, america)
}

test "whatever is reported or listed for a character of a name can be recorded" {
  for code in 0..0x3000 {
    c = Char.of(u32(code)) else panic("the surrogates come later")
    given = name("a", "Ng{c}Ng")
    clips = unrecorded_in_template("\{a}", [given], [])
    spelled = prepare_template("\{a}", [given], clips, america).spelled
    expect spelled.is_empty() == c.is_digit()  // With a digit, it's a serial.
    expect prepare_template("\{a}", [given], clips + spelled, america).spelled == []
  }
}
