// Checks that the full stop of a name doesn't part a label from its serial, and that any other
// does.

import ../src/conventions { Conventions }
import ../src/item { Item }
import ../src/listening { serials_in, spoken }
import ../src/message
import ./drawing { filled, pick, serial_shapes }

// The * is a capital.
const dotted_names: List<Text> = [
  "Ann *. Lee",
  "*. Lee",
  "Ann *.",
  "*. *. Lee",
  "*.*. Lee",
  "*.-*. Lee",
  "Lee, *.",
  "Dr. *. O'Neil",
  "St. Mary's",
  "Prof. Lee",
  "Al Lee Jr.",
  "Al Lee, Sr.",
  "Prof. *. St. John Jr.",
  "É. Lee",
]

// The * is a name, and the _ is a serial.
const named_sentences: List<Text> = [
  "The serial number for * is _.",
  "The serial number of the aid at * will be _.",
  "S/N for *: _",
  "Serial number (*): _",
  "The serial number, for *, is _.",
  "The serial numbers for * are _ and _.",
  "The serial numbers for * are (_) and (_).",
  "The serial numbers for * are _ (left): _ (right)",
]

test "a serial is read as it is for Ann Lee, whichever initials or titles follow its label" (
  name_pick: u8,
  letter_pick: u8,
  shape_pick: u8,
  seed: u64,
  conventions: Conventions,
) {
  serial = filled(pick(serial_shapes, shape_pick), seed)
  name = pick(dotted_names, name_pick).replace("*", "{Char('A' + letter_pick % 26)}")
  for sentence in named_sentences {
    text = sentence.replace("_", serial)
    wanted = message.read_items(text.replace("*", "Ann Lee"), conventions)
    size = wanted.size - 1 - (wanted.find(:word("lee")) else panic("the name is heard"))
    expect serials_in(text.replace("*", "Ann Lee"), conventions).join(" ").contains(serial)
    expect message.read_items(text.replace("*", name), conventions).last_items(size)
      == wanted.last_items(size)
  }
}

test "a name between a label and its serial has the words and pauses that it has alone" (
  name_pick: u8,
  letter_pick: u8,
  conventions: Conventions,
) {
  name = pick(dotted_names, name_pick).replace("*", "{Char('A' + letter_pick % 26)}")
  expect message.read_items("Serial for {name} is 15", conventions)[1..]
    == message.read_items("for {name} is", conventions) + [Item.serial("15")]
}

// Each ends in a full stop that no label waits across.
const ended_sentences: List<Text> = [
  "Serial number 1550 B.",
  "Serial number 1550 is for Ann B.",
  "Serial numbers 15 and 50 are at Main St.",
  "Serial number B.",
  "The serial number starts with B.",
  "The serial number is on the box.",
  "The serial number is on side b.",
  "The serial number is on side AB.",
  "The serial number is on side B .",
  "The serial number is on side B!",
  "The serial number is on side B...",
  "The serial number is on the 1st.",
  "The serial number is at MARY'S.",
  "The serial number is due at 9 A.M.",
  "The serial number is on the box, and we chose plan B.",
  "It is for Ann B.",
]

test "any other full stop leaves the next sentence to be read as it is alone" (
  shape_pick: u8,
  seed: u64,
  conventions: Conventions,
) {
  next = "The answer is {filled(pick(serial_shapes, shape_pick), seed)}."
  for first in ended_sentences {
    expect spoken("{first} {next}", conventions)
      == spoken(first, conventions) + spoken(next, conventions)
  }
}
