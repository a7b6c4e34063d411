// Checks that a label leads to its serial, however it's written and whatever comes between them.

import ../src/conventions { Conventions }
import ../src/listening { serials_in, spoken }
import ../src/message
import ./drawing { filled, lettered_shapes, pick, serial_endings, serial_shapes }

test "a message is heard the same in capitals" (
  shape_pick: u8,
  seed: u64,
  conventions: Conventions,
) {
  serial = filled(pick(serial_shapes + lettered_shapes, shape_pick), seed).upper_ascii()
  others: List<Text> = [" is due", " was sent by 3/4", " due Mar 4", " has a $5 fee", " for EUR 15"]
  for label in ["S/N: ", "Your serial number is ", "Serial numbers 0017 and "] {
    for ending in serial_endings + others {
      text = label + serial + ending
      expect spoken(text.upper_ascii(), conventions) == spoken(text, conventions)
      expect serials_in(text, conventions).join(" ").contains(serial)
    }
  }
}

test "however a label is put together, just its serial numbers are spelled" (
  shape_pick: u8,
  seed: u64,
  conventions: Conventions,
) {
  serial = filled(pick(serial_shapes, shape_pick), seed)
  var labels: List<Text> = ["S/N", "SN", "S/No"]
  for start in ["Serial ", "Serial-", "SERIAL ", "Serial ID "] {
    for noun in ["number", "No", "nr", "num"] { labels.push("{start}{noun}") }
  }

  for label in labels {
    has_dot = not label.ends_with("N") and not label.ends_with("number")
    for gap in if has_dot { [" ", ". ", ".: "] } else { [" ", ": ", ":\n"] } {
      expect serials_in("{label}{gap}{serial}", conventions).join(" ") == serial
      for plural in ["s", "(s)"] {
        expect serials_in("{label}{plural}{gap}{serial} and 50", conventions).join(" ")
          == "{serial} 50"
      }
    }
  }
}

test "a phrase that begins with \"no\" is heard whole after a label" (conventions: Conventions) {
  for label in ["serial", "serial ID", "serial number", "serials", "S/N"] {
    for word in "longer later earlier sooner more less further matter one doubt".words() {
      phrase = "no {word}"
      wanted = spoken(label, conventions) + spoken(phrase, conventions)
      expect spoken("{label} {phrase}", conventions) == wanted
      expect spoken("{label} {phrase}".upper_ascii(), conventions) == wanted
    }
  }
}

const remarks: List<Text> = [
  "",
  " of your aid",
  " of your left and right aids",
  " on the right or left aid",
  " (on the case)",
  ", printed on the case,",
  ", which is on the case,",
  " - see the box -",
]

const verbs: List<Text> = [
  "is", "was", "is now", "is still", "will be", "should be", "reads", "begins with", "starts with",
]

test "a serial is spelled whatever describes its label, and whichever verb leads to it" (
  shape_pick: u8,
  seed: u64,
  conventions: Conventions,
) {
  serial = filled(pick(serial_shapes, shape_pick), seed)
  for remark in remarks {
    for verb in verbs {
      expect serials_in("The serial number{remark} {verb} {serial}.", conventions).join(" ")
        == serial
    }
  }
}

// The _ is a label, and the * is a serial.
const labeled_sentences: List<Text> = [
  "_ * is ready.",
  "_: * and 50 ship on 3/4/2027.",
  "Your aid (_ *) costs $50.",
  "Model/_ *",
  "We fixed it._ *, so call 555-010-0199.",
  "The _ of your aid is *.",
  "_ 0017. Also _ *",
]

test "\"Ser\" is read as \"serial\" is, whichever noun follows it" (
  sentence_pick: u8,
  shape_pick: u8,
  seed: u64,
  conventions: Conventions,
) {
  serial = filled(pick(serial_shapes, shape_pick), seed)
  sentence = pick(labeled_sentences, sentence_pick).replace("*", serial)
  for noun in ["No", "no.", "NO.", "Nos.", "number", "Numbers", "number(s)", "#"] {
    wanted = message.read_items(sentence.replace("_", "Serial {noun}"), conventions)
    for short in ["Ser ", "Ser. ", "Ser.", "SER. ", "SER "] {
      expect message.read_items(sentence.replace("_", short + noun), conventions) == wanted
    }
  }
}

test "\"S.N.\" is read as \"S/N\" is, wherever a serial comes next" (
  sentence_pick: u8,
  shape_pick: u8,
  seed: u64,
  conventions: Conventions,
) {
  serial = filled(pick(serial_shapes + lettered_shapes, shape_pick), seed)
  for gap in [" ", "  ", "\n", ":", ": ", " : ", " #", "# "] {
    // Capitals alone may be a name.
    if serial == "QX" and gap.is_blank() { continue }
    sentence =
      pick(["_ is ready.", "Your aid (_) ships 3/4/2027.", "Fixed._, 15 aids"], sentence_pick)
    wanted = message.read_items(sentence.replace("_", "S/N{gap}{serial}"), conventions)
    for label in ["S.N.", "S.N", "s.n."] {
      // A dot before lower case joins two words, as in "example.com", so "s/n" isn't a label there.
      if label == "s.n." and sentence.contains("._") { continue }
      expect message.read_items(sentence.replace("_", "{label}{gap}{serial}"), conventions)
        == wanted
    }
  }
}

test "a label is read after a word and a slash as it is after a space" (
  shape_pick: u8,
  word_pick: u8,
  seed: u64,
  conventions: Conventions,
) {
  serial = filled(pick(serial_shapes + lettered_shapes, shape_pick), seed)
  word = filled(
    pick(["Model", "MODEL", "Make/model", "Your aid's type", "Model HA###"], word_pick),
    seed,
  )
  for label in [
    "SN ", "sn ", "S/N ", "S/N: ", "SN#", "S/No. ", "SNs ", "S.N.: ", "Ser. No. ", "SN is ",
  ] {
    rest = "{label}{serial} and 50 ship on 3/4/2027."
    expect message.read_items("{word}/{rest}", conventions)
      == message.read_items("{word} / {rest}", conventions)
  }
}
