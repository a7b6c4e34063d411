// Tries name fields through the function that C calls.

import ../phone_prompts { TemplatePrompts, Unrecorded, prepare_template, vocabulary }
import ../src/fields { Field }
import ../src/listening { america }
import ../src/pacing { Step }
import ../src/template { Mistakes }

fn name(slot: Str, value: Str) -> Field { Field { name: slot, kind: :name, value } }

// Gives a letter's name as a capital, and a | for a pause as long as a space in a serial gives.
fn played(steps: [Step], clips: [Text]) -> Text {
  heard = steps.filter_map(step => match step {
    :clip(clip) => as_shown(clips[clip])
    :pause_ms(ms) => if ms == 350 { Text("|") } else { none }
  })

  heard.join(" ").trim_suffix(" |")
}

fn as_shown(clip: Str) -> Text {
  if clip.strip_prefix("letter_") is some(letter) { letter.upper_ascii() } else { Text(clip) }
}

data Heard { first: Text, repeat: Text, alone: List<Text>, spelled: List<Text> = [] }

// The clips are the vocabulary and those that are added.
fn hear(template: Str, given: [Field], added: [Text] = []) -> Heard {
  clips = vocabulary() + added
  prompts = prepare_template(template, given, clips, america)
  Heard {
    first: played(prompts.first, clips),
    repeat: played(prompts.repeat, clips),
    alone: prompts.fields.map(steps => played(steps, clips)),
    spelled: prompts.spelled,
  }
}

test "a word of a name is spelled until it's recorded" {
  given = [name("who", "Ann Ng")]
  expect hear("Hello \{who}.", given, ["hello", "ann"]) == Heard {
    first: "hello ann | N G",
    repeat: "hello ann N as in november G as in golf",
    alone: ["ann N as in november G as in golf"],
    spelled: ["ng"],
  }

  expect hear("Hello \{who}.", given, ["hello", "ann", "Ng"])
    == Heard { first: "hello ann Ng", repeat: "hello ann Ng", alone: ["ann Ng"] }
}

test "an apostrophe is silent, and a hyphen parts two words" {
  heard = hear("\{who}", [name("who", "O’NEIL-Ray")])
  expect heard.first == "O N E I L | R A Y" and heard.spelled == ["o'neil", "ray"]
}

test "one clip may say several of a name's words" {
  expect hear("\{town}", [name("town", "San Jose")], ["San Jose"])
    == Heard { first: "San Jose", repeat: "San Jose", alone: ["San Jose"] }

  heard = hear("\{town}", [name("town", "San Mateo")], ["San Jose"])
  expect heard.first == "S A N | M A T E O" and heard.spelled == ["san", "mateo"]
}

test "a name's numbers and lone letters are read as a text's are" {
  (template, given) =
    ("\{aid} for \{who} and \{who}", [name("who", "J Aura"), name("aid", "Aura 15")])
  heard = hear(template, given, ["for"])
  expect heard.first == "A U R A | fifteen for | J | A U R A | and | J | A U R A"
  expect heard.spelled == ["aura"]
  expect heard.alone[1].ends_with("A as in alpha fifteen that is one five")

  clips = vocabulary().filter(word => word != "fifteen") + [Text("for")]
  expect prepare_template(template, given, clips, america) fails Unrecorded { words: ["fifteen"] }
}

test "a letter's name that has no recording is reported" {
  given = [name("who", each("José", "JOSE\u{301}"))]
  expect hear("Hello \{who}", given) fails Unrecorded { words: ["hello", "letter_é"] }
  heard = hear("Hello \{who}", given, ["hello", "letter_é"])
  expect heard.first == "hello | J O S é" and heard.spelled == ["josé"]
}

test "a word of the vocabulary or a symbol that has no recording is reported" {
  clips = vocabulary().filter(word => word is not "may" | "victor" | "and")
  expect prepare_template(
    "\{a}",
    [name("a", "Victor & May Ng ✓")],
    clips,
    america,
  ) fails Unrecorded { words: ["victor", "and", "may", "✓"] }
}

test "a text or a stretch isn't spelled, even where a name has the same word" {
  (a, b) = (name("a", "Ng"), Field { name: "b", kind: :text, value: "Ng" })
  expect hear(each("\{a} \{b}", "\{a} Ng"), [a, b]) fails Unrecorded { words: ["ng"] }
  expect hear("\{a} \{b}", [a, Field { name: "b", kind: :count, value: "2" }]).first == "N G | two"
}

test "a name of only spaces doesn't fit" {
  expect hear("\{a}", [name("a", "  ")]) fails Mistakes { list: [:misfit("a")] }
}

test "a name that no slot names is ignored" {
  given = [Field { name: "n", kind: :count, value: "2" }, name("who", "Ng")]
  expect prepare_template("\{n}", given, ["two"], america) == TemplatePrompts {
    first: [:clip(0)],
    repeat: [:clip(0), :pause_ms(200)],
    fields: [[:clip(0), :pause_ms(200)], []],
    spelled: [],
  }
}

test "a spelled word has a serial's pauses, and none after every fourth letter" {
  as_name = prepare_template("At \{a} at", [name("a", "Featherstone")], vocabulary(), america)
  as_serial = prepare_template("SN FEATHERSTONE at", [], vocabulary(), america)
  expect as_name.first[1..] == as_serial.first[2..]
  expect as_name.repeat[1..] == as_serial.repeat[3..]
}

test "a phrase may span a slot's edge, but only if the name can be played alone too" {
  given = [name("who", "Ng")]
  expect hear("Hello \{who}", given, ["Hello Ng", "Ng"])
    == Heard { first: "Hello Ng", repeat: "Hello Ng", alone: ["Ng"] }

  expect hear("Hello \{who}", given, ["Hello Ng", "hello"]) == Heard {
    first: "hello | N G",
    repeat: "hello N as in november G as in golf",
    alone: ["N as in november G as in golf"],
    spelled: ["ng"],
  }
}

test "a word that the repeat has to spell is spelled in the first version too" {
  heard = hear("\{aid}", [name("aid", "Aura 15 Pro")], ["Aura fifteen Pro", "Aura"])
  expect heard.first == "Aura fifteen | P R O" and heard.spelled == ["pro"]
}

test "spelled words are listed in the order that they're heard, and not in the fields' order" {
  given = [name("a", "Ng Lee"), name("b", "Wu NG"), name("ignored", "Ray")]
  expect hear("\{b}, \{a}, \{b}", given).spelled == ["wu", "ng", "lee"]
}

test "a lone letter is only listed if a text would have it as a word" {
  heard = hear("\{a}", [name("a", "J A B7")])
  expect heard.first == "J | A | B seven" and heard.spelled == ["a"]
}
