import ./src/listening { america }
import ./tests/calling { unrecorded }

test "the repeat has the same clips, with longer pauses" {
  prompts = prepare("Your hearing aid is ready.", ["ready", "is", "Your hearing aid"], america)
  expect prompts.first == [:clip(2), :clip(1), :clip(0), :pause_ms(800)]
  expect prompts.repeat
    == [:clip(2), :pause_ms(200), :clip(1), :pause_ms(200), :clip(0), :pause_ms(1500)]
}

test "pauses that meet become the longest of them, and none comes first" {
  expect prepare("(Ready.) Ready", ["ready"], america).first == [:clip(0), :pause_ms(800), :clip(0)]
}

test "a message with nothing to say has no steps" {
  expect prepare(each("", " \n", "..."), [], america) == Prompts { first: [], repeat: [] }
}

test "each word with no recording is reported once, in order" {
  expect prepare("New dome, new tube ✓", ["tube"], america) fails Unrecorded {
    words: ["new", "dome", "✓"],
  }
}

test "recording the words that were reported is always enough" (message: Text) {
  words = unrecorded(message, [])
  expect unrecorded(message, words) == []
}

test "whatever is reported for a character can be recorded, wherever the character stands" {
  place = each("_", "a_b", "1_2", "serial 1_2")
  for code in 0..0x3000 {
    c = Char.of(u32(code)) else panic("the surrogates come later")
    message = place.replace("_", "{c}")
    expect unrecorded(message, unrecorded(message, [])) == []
  }
}

test "a word that only the repeat needs is reported too" {
  expect unrecorded("50", ["fifty", "that is", "five"]) == ["zero"]
}

test "the vocabulary says every kind of value" {
  message = "S/N Az-0/9_1#2*3+4.5,6:7. -$1.01 £2.02 €0.01 5% @ 9:00 1:05pm 3/4/05 1-2 percent +1 555 010 0199 SNs"
  expect unrecorded(message, vocabulary()) == []
}

test "a semicolon, a question mark or an exclamation mark in a serial can be recorded" {
  expect unrecorded("Serial 0012{each(";", "?", "!")}0013", vocabulary()) == []
  expect unrecorded("SERIaL\"9;a", vocabulary()) == []
}

test "the two letters after a price are reported if they have no recording" {
  expect unrecorded("$15.50/{each("mo", "MO")}", vocabulary()) == ["mo"]
}
