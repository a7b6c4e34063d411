// Checks that every serial of a list is spelled, whichever sides, marks and dividers it has.

import ../src/conventions { Conventions }
import ../src/item { Item }
import ../src/listening { serials_in, spoken }
import ../src/message
import ./drawing { filled, pick, serial_endings, serial_shapes }

const list_labels: List<Text> = [
  "Serial numbers ",
  "Serial numbers: ",
  "Serials ",
  "Serial numbers (S/N): ",
  "The serial numbers of your aids are ",
]

const sides: List<Text> = ["left", "right", "Left", "Right", "LEFT", "RIGHT"]

// The _ is the serial, and the * is its side.
const markings: List<Text> = [
  "_", "* _", "*: _", "*:_", "(*) _", "(*): _", "[*] _", "(*:) _", "* - _", "_ *", "_ (*)", "_(*)",
  "_ [*]", "_ ( * )", "_: *", "_:*", "_ *:",
]

const dividers: List<Text> = [" and ", ", ", ", and ", "; ", " or "]

data Aid { shape: u8, seed: u64, side: u8, marking: u8, divider: u8 }

test "every serial in a list is spelled, and its side is said where it stands" (
  label_pick: u8,
  first: Aid,
  second: Aid,
  spare: Aid?,
  ending_pick: u8,
  conventions: Conventions,
) {
  var aids: List<Aid> = [first, second]
  if spare is some(aid) { aids.push(aid) }

  var text = pick(list_labels, label_pick)
  var wanted = spoken(text, conventions)
  for at, aid in aids {
    divider = if at == 0 { "" } else { pick(dividers, aid.divider) }
    serial = filled(pick(serial_shapes, aid.shape), aid.seed)
    side = pick(sides, aid.side)
    marking = pick(markings, aid.marking)
    text.add(divider + marking.replace("*", side).replace("_", serial))

    wanted.append(spoken(divider, conventions))
    for c in marking.chars {
      if c == '*' { wanted.push(:word(side.lower_ascii())) }
      if c == '_' {
        wanted.append(serial.words().map(group => Item.serial(group)))
      }
    }
  }

  ending = pick(serial_endings, ending_pick)
  expect spoken(text + ending, conventions) == wanted + spoken(ending, conventions)
}

const wrappings: List<Text> = [
  "_", "(_)", "[_]", "\"_\"", "*_*", "**_**", "`_`", "<_>", "«_»", "* _",
]

test "every serial in a list is spelled, whatever marks are round it" (
  label_pick: u8,
  aids: List<Aid>,
  conventions: Conventions,
) {
  var text = pick(list_labels, label_pick), wanted = List<Text>()
  for at, aid in aids {
    serial = filled(pick(serial_shapes, aid.shape), aid.seed)
    if at > 0 { text.add(pick(dividers + [Text("\n")], aid.divider)) }
    wrapped = pick(wrappings, aid.marking).replace("_", serial)
    text.add(pick(["_", "left _", "_ (right)"], aid.side).replace("_", wrapped))
    wanted.push(serial)
  }

  expect serials_in("{text} ship on 1/1/2027.", conventions).join(" ") == wanted.join(" ")
}

// Returns the items, with a full stop's pause for each semicolon's.
fn with_longer_pauses(text: Str, conventions: Conventions) -> List<Item> {
  message.read_items(text, conventions)
    .map(item => if item is :pause(:clause) { Item.pause(:sentence) } else { item })
}

test "a full stop before \"Left:\" or \"Right:\" gives the words of a semicolon, and its own pause" (
  label_pick: u8,
  first: Aid,
  others: List<Aid>,
  ending_pick: u8,
  conventions: Conventions,
) {
  serial = filled(pick(serial_shapes, first.shape), first.seed)
  var text = pick(list_labels + [Text("Ser. Nos. ")], label_pick)
    + pick(["_", "Left: _", "_ (left)", "_: left", "Left: (_)", "left \"_\""], first.marking)
      .replace("_", serial)
  for aid in others {
    text.add(";{pick([" ", "  ", ""], aid.divider)}{pick(sides, aid.side)}")
    text.add(
      pick([": ", ":", " : "], aid.marking) + filled(pick(serial_shapes, aid.shape), aid.seed)
    )
  }

  text.add(pick(serial_endings, ending_pick))
  expect message.read_items(text.replace(";", "."), conventions)
    == with_longer_pauses(text, conventions)
}

test "each ear's serial is spelled, whatever parts it from the one before" (
  label_pick: u8,
  aids: List<Aid>,
  conventions: Conventions,
) {
  var text = pick(list_labels, label_pick), wanted = List<Text>()
  for at, aid in aids {
    serial = filled(pick(serial_shapes, aid.shape), aid.seed)
    divider = pick([". ", ".\n", ".\n\n", " . ", "\n", "; ", " "], aid.divider)
    if at > 0 { text.add(divider) }

    // With only a space before its side, a mark begins a remark, as it does in "12 (50)".
    wrapping = if divider == " " { "_" } else { pick(wrappings, aid.marking) }
    text.add("{pick(sides, aid.side)}: {wrapping.replace("_", serial)}")
    wanted.push(serial)
  }

  expect serials_in("{text} ship on 1/1/2027. Right: 1/1/2027.", conventions).join(" ")
    == wanted.join(" ")
}
