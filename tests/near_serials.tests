// Compares a message with a plainer one that has to be read the same way. Both versions are made
// from a message's items, so equal items sound alike in both, pauses and all.

import ../src/item { Item }
import ../src/listening { america }
import ../src/message

fn items_of(text: Str) -> List<Item> { message.read_items(text, america) }

// Puts one of the seed's digits in place of each #.
fn filled(shape: Str, seed: u64) -> Text {
  var text = "", rest = seed
  for c in shape.chars {
    if c == '#' {
      text.add("{rest % 10}")
      rest /= 10
    } else {
      text.push_char(c)
    }
  }

  text
}

fn pick(choices: [Text], choice: u8) -> Text { choices[choice % choices.size] }

// The _ is where a serial is mentioned.
const openings: List<Text> = [
  "Your _ will ship soon, so contact us",
  "Call us with your _",
  "We have your _, so call us",
  "Quote your _ to us",
]

const mentions: List<Text> = [
  "serial number",
  "serial number 0012345",
  "S/N: ZN 15",
  "serial (800) 555-0198",
  "serial numbers 0017 and 0018",
  "serial numbers 0017 (left) and 0018 (right)",
]

const phone_shapes: List<Text> = [
  "+## ## #### ####", "+#-###-###-####", "+###########", "+# (###) ###-####", "(###) ###-####",
  "(###)###-####", "# (###) ###-####", "###-###-####", "#-###-###-####",
  "###.###.####", "### #### ####", "###-####", "##########",
]

fn phones_in(text: Str) -> List<Item> { items_of(text).filter(item => item is :phone(_)) }

test "a marked phone number is read the same whether or not a serial was mentioned" (
  opening_pick: u8,
  mention_pick: u8,
  seed: u64,
) {
  for shape in phone_shapes {
    is_marked = shape.has('+') or shape.has('(')
    leads: List<Text> = if is_marked {
      [" at ", " via ", " today, ", " today, or try: "]
    } else {
      [" at ", " on ", " today ON "]
    }

    for lead in leads {
      text = "{pick(openings, opening_pick)}{lead}{filled(shape, seed)}."
      expect phones_in(text.replace("_", pick(mentions, mention_pick)))
        == phones_in(text.replace("_", "aid"))
    }
  }
}

test "nothing is taken for a phone number where a serial number belongs" (
  shape_pick: u8,
  seed: u64,
) {
  serial = filled(pick(phone_shapes, shape_pick), seed)
  for text in [
    "Serial number _",
    "Call about S/N: _",
    "Serial number 0012 _",
    "Serial numbers 0017, _",
    "Serial numbers _ and _",
  ] {
    expect phones_in(text.replace("_", serial)) == []
  }

  expect phones_in("Serial number (012) {serial}").is_empty() == not serial.has('+')
}
