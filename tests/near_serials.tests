// Compares a message with a plainer one that has to be read the same way. Both versions are made
// from a message's items, so equal items sound alike in both, pauses and all.

import ../src/item { Item }
import ../src/listening { america }
import ../src/message

fn items_of(text: Str) -> List<Item> { message.read_items(text, america) }

// Puts one of the seed's digits in place of each #.
fn filled(shape: Str, seed: u64) -> Text {
  var text = "", rest = seed
  for c in shape.chars {
    if c == '#' {
      text.add("{rest % 10}")
      rest /= 10
    } else {
      text.push_char(c)
    }
  }

  text
}

fn pick(choices: [Text], choice: u8) -> Text { choices[choice % choices.size] }

// The _ is where a serial is mentioned.
const openings: List<Text> = [
  "Your _ will ship soon, so contact us",
  "Call us with your _",
  "We have your _, so call us",
  "Quote your _ to us",
]

const mentions: List<Text> = [
  "serial number",
  "serial number 0012345",
  "S/N: ZN 15",
  "serial (800) 555-0198",
  "serial numbers 0017 and 0018",
  "serial numbers 0017 (left) and 0018 (right)",
]

const phone_shapes: List<Text> = [
  "+## ## #### ####", "+#-###-###-####", "+###########", "+# (###) ###-####", "(###) ###-####",
  "(###)###-####", "# (###) ###-####", "###-###-####", "#-###-###-####",
  "###.###.####", "### #### ####", "###-####", "##########",
]

fn phones_in(text: Str) -> List<Item> { items_of(text).filter(item => item is :phone(_)) }

test "a marked phone number is read the same whether or not a serial was mentioned" (
  opening_pick: u8,
  mention_pick: u8,
  seed: u64,
) {
  for shape in phone_shapes {
    is_marked = shape.has('+') or shape.has('(')
    leads: List<Text> = if is_marked {
      [" at ", " via ", " today, ", " today, or try: "]
    } else {
      [" at ", " on ", " today ON "]
    }

    for lead in leads {
      text = "{pick(openings, opening_pick)}{lead}{filled(shape, seed)}."
      expect phones_in(text.replace("_", pick(mentions, mention_pick)))
        == phones_in(text.replace("_", "aid"))
    }
  }
}

test "nothing is taken for a phone number where a serial number belongs" (
  shape_pick: u8,
  seed: u64,
) {
  serial = filled(pick(phone_shapes, shape_pick), seed)
  for text in [
    "Serial number _",
    "Call about S/N: _",
    "Serial number 0012 _",
    "Serial numbers 0017, _",
    "Serial numbers _ and _",
  ] {
    expect phones_in(text.replace("_", serial)) == []
  }

  expect phones_in("Serial number (012) {serial}").is_empty() == not serial.has('+')
}

const list_labels: List<Text> = [
  "Serial numbers ",
  "Serial numbers: ",
  "Serials ",
  "Serial numbers (S/N): ",
  "The serial numbers of your aids are ",
]

const serial_shapes: List<Text> = [
  "##", "####", "ZN ######", "SN ##", "QX", "202#-11-1#", "###-###-####", "4#.##", "LEFT-##",
  "right#",
]

const sides: List<Text> = ["left", "right", "Left", "Right", "LEFT", "RIGHT"]

// The _ is the serial, and the * is its side.
const markings: List<Text> = [
  "_", "* _", "*: _", "*:_", "(*) _", "(*): _", "[*] _", "(*:) _", "* - _", "_ *", "_ (*)", "_(*)",
  "_ [*]", "_ ( * )", "_: *", "_:*", "_ *:",
]

const dividers: List<Text> = [" and ", ", ", ", and ", "; ", " or "]
const endings: List<Text> = [".", " are ready.", " ship on 1-15-2027 for $50.", ": 1-15-2027."]

data Aid { shape: u8, seed: u64, side: u8, marking: u8, divider: u8 }

fn spoken(text: Str) -> List<Item> { items_of(text).filter(item => item is not :pause(_)) }

test "every serial in a list is spelled, and its side is said where it stands" (
  label_pick: u8,
  first: Aid,
  second: Aid,
  spare: Aid?,
  ending_pick: u8,
) {
  var aids: List<Aid> = [first, second]
  if spare is some(aid) { aids.push(aid) }

  var text = pick(list_labels, label_pick)
  var wanted = spoken(text)
  for at, aid in aids {
    divider = if at == 0 { "" } else { pick(dividers, aid.divider) }
    serial = filled(pick(serial_shapes, aid.shape), aid.seed)
    side = pick(sides, aid.side)
    marking = pick(markings, aid.marking)
    text.add(divider + marking.replace("*", side).replace("_", serial))

    wanted.append(spoken(divider))
    for c in marking.chars {
      if c == '*' { wanted.push(:word(side.lower_ascii())) }
      if c == '_' {
        wanted.append(serial.words().map(group => Item.serial(group)))
      }
    }
  }

  ending = pick(endings, ending_pick)
  expect spoken(text + ending) == wanted + spoken(ending)
}
