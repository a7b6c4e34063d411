// Checks that a customer only hears the caller's currency by default if the message names no other.

import ../src/conventions { Conventions }
import ../src/script { Version }
import ./customer { listen }
import ./drawing { filled, pick }

// The first of each is its word, as the conventions have it.
const namings: List<List<Text>> = [
  ["dollars", "Dollar", "$", "US$", "USD", "usd", "$5", "USD5", "5 dollars"],
  ["pounds", "POUND", "£", "GBP", "(gbp)", "£5", "5GBP", "pounds/month"],
  ["euros", "Euro", "euro's", "€", "EUR", "**eur**", "5€", "EUR-only", "eu\u{ad}ros"],
]

const other_words: List<Text> = ["Europe", "compounds", "neuro", "USDA", "amateur", "cents"]

// The * names a currency, and the _ is a price.
const sentences: List<Text> = [
  "Price (*): _",
  "The fee in * is _.",
  "The price is _ (*).",
  "We take *. The fee is _.",
  "It costs _.\n\nWe take *.",
  "* only! You owe _/mo, thanks.",
  "Total: _-_ in *",
  "Total: '-_' (*)",
]

// The ways to write an amount, each with the plain decimal of the same value.
const amounts: List<(Text, Text)> = [
  ("1#.##", "1#.##"),
  ("1#,##", "1#.##"),
  (".##", "0.##"),
  ("#.00", "#.00"),
  ("1,###.##", "1,###.##"),
  ("1 ###.##", "1,###.##"),
  ("1 ### ###,##", "1,###,###.##"),
  ("1####.##", "1#,###.##"),
]

test "a price with no currency has the caller's, unless another is named anywhere" (
  sentence_pick: u8,
  naming_pick: u8,
  amount_pick: u8,
  seed: u64,
  conventions: Conventions,
) {
  (shape, decimal) = amounts[amount_pick % amounts.size]
  amount = filled(shape, seed)
  sentence = pick(sentences, sentence_pick)
  for names in namings + [other_words] {
    is_other = names != other_words and names[0] != conventions.currency.name
    plain = if is_other { filled(decimal, seed) } else { "{conventions.currency.sign}{amount}" }
    text = sentence.replace("*", pick(names, naming_pick))
    for version in [Version.first, :repeat] {
      heard = listen(text.replace("_", amount), conventions, version)
      expect heard.count(listen(plain, conventions, version)) >= sentence.count("_")
      expect heard.count("point") == if is_other { sentence.count("_") } else { 0 }
    }
  }
}

test "a price with its own currency is heard in it, whichever other is named" (
  sentence_pick: u8,
  naming_pick: u8,
  seed: u64,
  conventions: Conventions,
) {
  for shape in ["$1#.##", "1#,## €", "GBP 1 ###.##"] {
    price = filled(shape, seed)
    for names in namings {
      text = pick(sentences, sentence_pick).replace("*", pick(names, naming_pick))
      expect listen(text.replace("_", price), conventions).contains(listen(price, conventions))
    }
  }
}
