// Compares a message with a plainer one that has to be read the same way. Both versions are made
// from a message's items, so equal items sound alike in both, pauses and all.

import ../src/conventions { Conventions }
import ../src/item { Item }
import ../src/message
import ./drawing { filled, phone_shapes, pick }

// The _ is where a serial is mentioned.
const openings: List<Text> = [
  "Your _ will ship soon, so contact us",
  "Call us with your _",
  "We have your _, so call us",
  "Quote your _ to us",
]

const mentions: List<Text> = [
  "serial number",
  "serial number 0012345",
  "S/N: ZN 15",
  "serial (800) 555-0198",
  "serial numbers 0017 and 0018",
  "serial numbers 0017 (left) and 0018 (right)",
]

fn phones_in(text: Str, conventions: Conventions) -> List<Item> {
  message.read_items(text, conventions).filter(item => item is :phone(_))
}

test "a marked phone number is read the same whether or not a serial was mentioned" (
  opening_pick: u8,
  mention_pick: u8,
  seed: u64,
  conventions: Conventions,
) {
  for shape in phone_shapes {
    is_marked = shape.has('+') or shape.has('(')
    leads: List<Text> = if is_marked {
      [" at ", " via ", " today, ", " today, or try: ", " now "]
    } else {
      [" at ", " on ", " today ON "]
    }

    for lead in leads {
      text = "{pick(openings, opening_pick)}{lead}{filled(shape, seed)}."
      expect phones_in(text.replace("_", pick(mentions, mention_pick)), conventions)
        == phones_in(text.replace("_", "aid"), conventions)
    }
  }
}

test "nothing is taken for a phone number where a serial number belongs" (
  shape_pick: u8,
  seed: u64,
  conventions: Conventions,
) {
  serial = filled(pick(phone_shapes, shape_pick), seed)
  for text in [
    "Serial number _",
    "Call about S/N: _",
    "Serial number 0012 _",
    "Serial numbers 0017, _",
    "Serial numbers _ and _",
  ] {
    expect phones_in(text.replace("_", serial), conventions) == []
  }

  expect phones_in("Serial number (012) {serial}", conventions).is_empty() == not serial.has('+')
}

test "a negative price is read the same whether or not a serial was mentioned" (
  mention_pick: u8,
  lead_pick: u8,
  seed: u64,
  conventions: Conventions,
) {
  opening = "The balance for {pick(mentions, mention_pick)}{pick([" is ", ": ", " ", ", ", " ("], lead_pick)}"
  for shape in ["-$1#", "-£#.##", "-€ 1#", "-1# EUR", "-1#.## dollars", "-#,##€"] {
    price = filled(shape, seed)
    expect message.read_items(opening + price, conventions).last_items(2)
      == message.read_items(price, conventions)
  }
}

const list_labels: List<Text> = [
  "Serial numbers ",
  "Serial numbers: ",
  "Serials ",
  "Serial numbers (S/N): ",
  "The serial numbers of your aids are ",
]

const serial_shapes: List<Text> = [
  "##", "####", "ZN ######", "SN ##", "QX", "202#-11-1#", "###-###-####", "4#.##", "LEFT-##",
  "right#", "1#/11/202#", "11/1#/202#",
]

const sides: List<Text> = ["left", "right", "Left", "Right", "LEFT", "RIGHT"]

// The _ is the serial, and the * is its side.
const markings: List<Text> = [
  "_", "* _", "*: _", "*:_", "(*) _", "(*): _", "[*] _", "(*:) _", "* - _", "_ *", "_ (*)", "_(*)",
  "_ [*]", "_ ( * )", "_: *", "_:*", "_ *:",
]

const dividers: List<Text> = [" and ", ", ", ", and ", "; ", " or "]

const endings: List<Text> = [
  ".",
  " are ready.",
  " ship on 1-15-2027 for $50.",
  " ship on 15-1-2027 for £50.",
  " cost 49.99 on 3/4.",
  ": 1-15-2027.",
  ": 15-1-2027.",
]

data Aid { shape: u8, seed: u64, side: u8, marking: u8, divider: u8 }

fn spoken(text: Str, conventions: Conventions) -> List<Item> {
  message.read_items(text, conventions).filter(item => item is not :pause(_))
}

test "every serial in a list is spelled, and its side is said where it stands" (
  label_pick: u8,
  first: Aid,
  second: Aid,
  spare: Aid?,
  ending_pick: u8,
  conventions: Conventions,
) {
  var aids: List<Aid> = [first, second]
  if spare is some(aid) { aids.push(aid) }

  var text = pick(list_labels, label_pick)
  var wanted = spoken(text, conventions)
  for at, aid in aids {
    divider = if at == 0 { "" } else { pick(dividers, aid.divider) }
    serial = filled(pick(serial_shapes, aid.shape), aid.seed)
    side = pick(sides, aid.side)
    marking = pick(markings, aid.marking)
    text.add(divider + marking.replace("*", side).replace("_", serial))

    wanted.append(spoken(divider, conventions))
    for c in marking.chars {
      if c == '*' { wanted.push(:word(side.lower_ascii())) }
      if c == '_' {
        wanted.append(serial.words().map(group => Item.serial(group)))
      }
    }
  }

  ending = pick(endings, ending_pick)
  expect spoken(text + ending, conventions) == wanted + spoken(ending, conventions)
}

fn serials_in(text: Str, conventions: Conventions) -> Text {
  message.read_items(text, conventions)
    .filter_map(item => if item is :serial(serial) { serial } else { none })
    .join(" ")
}

const lettered_shapes: List<Text> = ["AB ##", "BTE ####", "## AB ##", "#### EX", "XQZT ##", "K ##"]

test "a message is heard the same in capitals" (
  shape_pick: u8,
  seed: u64,
  conventions: Conventions,
) {
  serial = filled(pick(serial_shapes + lettered_shapes, shape_pick), seed).upper_ascii()
  others: List<Text> = [" is due", " was sent by 3/4", " due Mar 4", " has a $5 fee", " for EUR 15"]
  for label in ["S/N: ", "Your serial number is ", "Serial numbers 0017 and "] {
    for ending in endings + others {
      text = label + serial + ending
      expect spoken(text.upper_ascii(), conventions) == spoken(text, conventions)
      expect serials_in(text, conventions).contains(serial)
    }
  }
}

test "however a label is put together, just its serial numbers are spelled" (
  shape_pick: u8,
  seed: u64,
  conventions: Conventions,
) {
  serial = filled(pick(serial_shapes, shape_pick), seed)
  var labels: List<Text> = ["S/N", "SN", "S/No"]
  for start in ["Serial ", "Serial-", "SERIAL ", "Serial ID "] {
    for noun in ["number", "No", "nr", "num"] { labels.push("{start}{noun}") }
  }

  for label in labels {
    has_dot = not label.ends_with("N") and not label.ends_with("number")
    for gap in if has_dot { [" ", ". ", ".: "] } else { [" ", ": ", ":\n"] } {
      expect serials_in("{label}{gap}{serial}", conventions) == serial
      for plural in ["s", "(s)"] {
        expect serials_in("{label}{plural}{gap}{serial} and 50", conventions) == "{serial} 50"
      }
    }
  }
}

test "a phrase that begins with \"no\" is heard whole after a label" (conventions: Conventions) {
  for label in ["serial", "serial ID", "serial number", "serials", "S/N"] {
    for word in "longer later earlier sooner more less further matter one doubt".words() {
      phrase = "no {word}"
      wanted = spoken(label, conventions) + spoken(phrase, conventions)
      expect spoken("{label} {phrase}", conventions) == wanted
      expect spoken("{label} {phrase}".upper_ascii(), conventions) == wanted
    }
  }
}

const remarks: List<Text> = [
  "",
  " of your aid",
  " of your left and right aids",
  " on the right or left aid",
  " (on the case)",
  ", printed on the case,",
  ", which is on the case,",
  " - see the box -",
]

const verbs: List<Text> = [
  "is", "was", "is now", "is still", "will be", "should be", "reads", "begins with", "starts with",
]

test "a serial is spelled whatever describes its label, and whichever verb leads to it" (
  shape_pick: u8,
  seed: u64,
  conventions: Conventions,
) {
  serial = filled(pick(serial_shapes, shape_pick), seed)
  for remark in remarks {
    for verb in verbs {
      expect serials_in("The serial number{remark} {verb} {serial}.", conventions) == serial
    }
  }
}

const wrappings: List<Text> = [
  "_", "(_)", "[_]", "\"_\"", "*_*", "**_**", "`_`", "<_>", "«_»", "* _",
]

test "every serial in a list is spelled, whatever marks are round it" (
  label_pick: u8,
  aids: List<Aid>,
  conventions: Conventions,
) {
  var text = pick(list_labels, label_pick), wanted = List<Text>()
  for at, aid in aids {
    serial = filled(pick(serial_shapes, aid.shape), aid.seed)
    if at > 0 { text.add(pick(dividers + [Text("\n")], aid.divider)) }
    wrapped = pick(wrappings, aid.marking).replace("_", serial)
    text.add(pick(["_", "left _", "_ (right)"], aid.side).replace("_", wrapped))
    wanted.push(serial)
  }

  expect serials_in("{text} ship on 1/1/2027.", conventions) == wanted.join(" ")
}

// The _ is a label, and the * is a serial.
const labeled_sentences: List<Text> = [
  "_ * is ready.",
  "_: * and 50 ship on 3/4/2027.",
  "Your aid (_ *) costs $50.",
  "Model/_ *",
  "We fixed it._ *, so call 555-010-0199.",
  "The _ of your aid is *.",
  "_ 0017. Also _ *",
]

test "\"Ser\" is read as \"serial\" is, whichever noun follows it" (
  sentence_pick: u8,
  shape_pick: u8,
  seed: u64,
  conventions: Conventions,
) {
  serial = filled(pick(serial_shapes, shape_pick), seed)
  sentence = pick(labeled_sentences, sentence_pick).replace("*", serial)
  for noun in ["No", "no.", "NO.", "Nos.", "number", "Numbers", "number(s)", "#"] {
    wanted = message.read_items(sentence.replace("_", "Serial {noun}"), conventions)
    for short in ["Ser ", "Ser. ", "Ser.", "SER. ", "SER "] {
      expect message.read_items(sentence.replace("_", short + noun), conventions) == wanted
    }
  }
}

test "\"S.N.\" is read as \"S/N\" is, wherever a serial comes next" (
  sentence_pick: u8,
  shape_pick: u8,
  seed: u64,
  conventions: Conventions,
) {
  serial = filled(pick(serial_shapes + lettered_shapes, shape_pick), seed)
  for gap in [" ", "  ", "\n", ":", ": ", " : ", " #", "# "] {
    // Capitals alone may be a name.
    if serial == "QX" and gap.is_blank() { continue }
    sentence =
      pick(["_ is ready.", "Your aid (_) ships 3/4/2027.", "Fixed._, 15 aids"], sentence_pick)
    wanted = message.read_items(sentence.replace("_", "S/N{gap}{serial}"), conventions)
    for label in ["S.N.", "S.N", "s.n."] {
      // A dot before lower case joins two words, as in "example.com", so "s/n" isn't a label there.
      if label == "s.n." and sentence.contains("._") { continue }
      expect message.read_items(sentence.replace("_", "{label}{gap}{serial}"), conventions)
        == wanted
    }
  }
}

test "a label is read after a word and a slash as it is after a space" (
  shape_pick: u8,
  word_pick: u8,
  seed: u64,
  conventions: Conventions,
) {
  serial = filled(pick(serial_shapes + lettered_shapes, shape_pick), seed)
  word = filled(
    pick(["Model", "MODEL", "Make/model", "Your aid's type", "Model HA###"], word_pick),
    seed,
  )
  for label in [
    "SN ", "sn ", "S/N ", "S/N: ", "SN#", "S/No. ", "SNs ", "S.N.: ", "Ser. No. ", "SN is ",
  ] {
    rest = "{label}{serial} and 50 ship on 3/4/2027."
    expect message.read_items("{word}/{rest}", conventions)
      == message.read_items("{word} / {rest}", conventions)
  }
}

// Returns the items, with a full stop's pause for each semicolon's.
fn with_longer_pauses(text: Str, conventions: Conventions) -> List<Item> {
  message.read_items(text, conventions)
    .map(item => if item is :pause(:clause) { Item.pause(:sentence) } else { item })
}

test "a full stop before \"Left:\" or \"Right:\" gives the words of a semicolon, and its own pause" (
  label_pick: u8,
  first: Aid,
  others: List<Aid>,
  ending_pick: u8,
  conventions: Conventions,
) {
  serial = filled(pick(serial_shapes, first.shape), first.seed)
  var text = pick(list_labels + [Text("Ser. Nos. ")], label_pick)
    + pick(["_", "Left: _", "_ (left)", "_: left", "Left: (_)", "left \"_\""], first.marking)
      .replace("_", serial)
  for aid in others {
    text.add(";{pick([" ", "  ", ""], aid.divider)}{pick(sides, aid.side)}")
    text.add(
      pick([": ", ":", " : "], aid.marking) + filled(pick(serial_shapes, aid.shape), aid.seed)
    )
  }

  text.add(pick(endings, ending_pick))
  expect message.read_items(text.replace(";", "."), conventions)
    == with_longer_pauses(text, conventions)
}

test "each ear's serial is spelled, whatever parts it from the one before" (
  label_pick: u8,
  aids: List<Aid>,
  conventions: Conventions,
) {
  var text = pick(list_labels, label_pick), wanted = List<Text>()
  for at, aid in aids {
    serial = filled(pick(serial_shapes, aid.shape), aid.seed)
    divider = pick([". ", ".\n", ".\n\n", " . ", "\n", "; ", " "], aid.divider)
    if at > 0 { text.add(divider) }

    // With only a space before its side, a mark begins a remark, as it does in "12 (50)".
    wrapping = if divider == " " { "_" } else { pick(wrappings, aid.marking) }
    text.add("{pick(sides, aid.side)}: {wrapping.replace("_", serial)}")
    wanted.push(serial)
  }

  expect serials_in("{text} ship on 1/1/2027. Right: 1/1/2027.", conventions) == wanted.join(" ")
}

// The * is a capital.
const dotted_names: List<Text> = [
  "Ann *. Lee",
  "*. Lee",
  "Ann *.",
  "*. *. Lee",
  "*.*. Lee",
  "*.-*. Lee",
  "Lee, *.",
  "Dr. *. O'Neil",
  "St. Mary's",
  "Prof. Lee",
  "Al Lee Jr.",
  "Al Lee, Sr.",
  "Prof. *. St. John Jr.",
  "É. Lee",
]

// The * is a name, and the _ is a serial.
const named_sentences: List<Text> = [
  "The serial number for * is _.",
  "The serial number of the aid at * will be _.",
  "S/N for *: _",
  "Serial number (*): _",
  "The serial number, for *, is _.",
  "The serial numbers for * are _ and _.",
  "The serial numbers for * are (_) and (_).",
  "The serial numbers for * are _ (left): _ (right)",
]

test "a serial is read as it is for Ann Lee, whichever initials or titles follow its label" (
  name_pick: u8,
  letter_pick: u8,
  shape_pick: u8,
  seed: u64,
  conventions: Conventions,
) {
  serial = filled(pick(serial_shapes, shape_pick), seed)
  name = pick(dotted_names, name_pick).replace("*", "{Char('A' + letter_pick % 26)}")
  for sentence in named_sentences {
    text = sentence.replace("_", serial)
    wanted = message.read_items(text.replace("*", "Ann Lee"), conventions)
    size = wanted.size - 1 - (wanted.find(:word("lee")) else panic("the name is heard"))
    expect serials_in(text.replace("*", "Ann Lee"), conventions).contains(serial)
    expect message.read_items(text.replace("*", name), conventions).last_items(size)
      == wanted.last_items(size)
  }
}

test "a name between a label and its serial has the words and pauses that it has alone" (
  name_pick: u8,
  letter_pick: u8,
  conventions: Conventions,
) {
  name = pick(dotted_names, name_pick).replace("*", "{Char('A' + letter_pick % 26)}")
  expect message.read_items("Serial for {name} is 15", conventions)[1..]
    == message.read_items("for {name} is", conventions) + [Item.serial("15")]
}

// Each ends in a full stop that no label waits across.
const ended_sentences: List<Text> = [
  "Serial number 1550 B.",
  "Serial number 1550 is for Ann B.",
  "Serial numbers 15 and 50 are at Main St.",
  "Serial number B.",
  "The serial number starts with B.",
  "The serial number is on the box.",
  "The serial number is on side b.",
  "The serial number is on side AB.",
  "The serial number is on side B .",
  "The serial number is on side B!",
  "The serial number is on side B...",
  "The serial number is on the 1st.",
  "The serial number is at MARY'S.",
  "The serial number is due at 9 A.M.",
  "The serial number is on the box, and we chose plan B.",
  "It is for Ann B.",
]

test "any other full stop leaves the next sentence to be read as it is alone" (
  shape_pick: u8,
  seed: u64,
  conventions: Conventions,
) {
  next = "The answer is {filled(pick(serial_shapes, shape_pick), seed)}."
  for first in ended_sentences {
    expect spoken("{first} {next}", conventions)
      == spoken(first, conventions) + spoken(next, conventions)
  }
}
