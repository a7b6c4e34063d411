// Checks that a phone number or a credit is read the same whether or not a serial was mentioned.
// Both versions are made from a message's items, so equal items sound alike in both, pauses and
// all.

import ../src/conventions { Conventions }
import ../src/item { Item }
import ../src/message
import ./drawing { filled, phone_shapes, pick }

// The _ is where a serial is mentioned.
const openings: List<Text> = [
  "Your _ will ship soon, so contact us",
  "Call us with your _",
  "We have your _, so call us",
  "Quote your _ to us",
]

const mentions: List<Text> = [
  "serial number",
  "serial number 0012345",
  "S/N: ZN 15",
  "serial (800) 555-0198",
  "serial numbers 0017 and 0018",
  "serial numbers 0017 (left) and 0018 (right)",
]

fn phones_in(text: Str, conventions: Conventions) -> List<Item> {
  message.read_items(text, conventions).filter(item => item is :phone(_))
}

test "a marked phone number is read the same whether or not a serial was mentioned" (
  opening_pick: u8,
  mention_pick: u8,
  seed: u64,
  conventions: Conventions,
) {
  for shape in phone_shapes {
    is_marked = shape.has('+') or shape.has('(')
    leads: List<Text> = if is_marked {
      [" at ", " via ", " today, ", " today, or try: ", " now "]
    } else {
      [" at ", " on ", " today ON "]
    }

    for lead in leads {
      text = "{pick(openings, opening_pick)}{lead}{filled(shape, seed)}."
      expect phones_in(text.replace("_", pick(mentions, mention_pick)), conventions)
        == phones_in(text.replace("_", "aid"), conventions)
    }
  }
}

test "nothing is taken for a phone number where a serial number belongs" (
  shape_pick: u8,
  seed: u64,
  conventions: Conventions,
) {
  serial = filled(pick(phone_shapes, shape_pick), seed)
  for text in [
    "Serial number _",
    "Call about S/N: _",
    "Serial number 0012 _",
    "Serial numbers 0017, _",
    "Serial numbers _ and _",
  ] {
    expect phones_in(text.replace("_", serial), conventions) == []
  }

  expect phones_in("Serial number (012) {serial}", conventions).is_empty() == not serial.has('+')
}

test "a negative price is read the same whether or not a serial was mentioned" (
  mention_pick: u8,
  lead_pick: u8,
  seed: u64,
  conventions: Conventions,
) {
  opening = "The balance for {pick(mentions, mention_pick)}{pick([" is ", ": ", " ", ", ", " ("], lead_pick)}"
  for shape in ["-$1#", "-£#.##", "-€ 1#", "-1# EUR", "-1#.## dollars", "-#,##€"] {
    price = filled(shape, seed)
    expect message.read_items(opening + price, conventions).last_items(2)
      == message.read_items(price, conventions)
  }
}
