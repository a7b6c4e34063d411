import ./listening { america }
import ./message

// Gives the name's items, with each spelled word in capitals and a _ for anything but a word.
fn said(name: Str, clips: [Text]) -> Text {
  items = spell_unrecorded(message.read_items(name, america), Catalog(clips))
  items
    .map(item => match item {
      :word(word) => word
      :spelled(word) => word.upper_ascii()
      else => Text("_")
    })
    .join(" ")
}

test "only a word with no recording is spelled" {
  expect said("Ann Ng", ["Ann"]) == "ann NG"
  expect said("Ann Ng", ["Ann", "Ng"]) == "ann ng"
}

test "a phrase only stands in for its words where it's played" {
  expect said("San Jose or San Mateo", ["San Jose", "or"]) == "san jose or SAN MATEO"
  expect said("San, Jose", ["San Jose"]) == "SAN _ JOSE"
}

test "a phrase may take in a number, unless the repeat's digits would cut it" {
  expect said("Aura 2 Pro", ["Aura two Pro"]) == "aura _ pro"
  expect said("Aura 15 Pro", ["Aura fifteen", "that is one five"]) == "aura _ PRO"
  expect said("Aura 15 Pro", ["Aura fifteen Pro"]) == "AURA _ PRO"
}

test "a word is told from its neighbors after values of many words" {
  expect said("$115.50 Ann B7 Ng 3/13/2027 Ann fifty Ng", ["Ann"]) == "_ ann _ NG _ ann fifty _ NG"
}

test "a word of the vocabulary, a symbol and a letter's name are never spelled" {
  expect said("Mike & May O'Clock ✓ J", []) == "mike and may o'clock ✓ _"
}

test "a character that's read as a word can be spelled just if it's a letter" {
  for code in 0..0x20000 {
    c = Char.of(u32(code)) else continue
    expect can_be_spelled(unicode.lower("{c}")) == unicode.is_letter(c)
  }
}

test "a spelled word has the lines of a serial of its letters" {
  expect Item.spelled("o'neil").lines() == Item.serial("ONEIL").lines()
  expect Item.spelled("josé").lines() == Item.serial("JOSÉ").lines()
  expect Item.spelled(unicode.lower("İpek")).lines() == Item.serial("IPEK").lines()
}
