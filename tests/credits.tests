// Checks that a customer hears a minus just where a price was written with one.

import ../src/conventions { Conventions }
import ../src/listening { heard }
import ./customer { listen }
import ./drawing { filled, pick }

// The _ is an amount.
const prices: List<Text> = [
  "$_", "£ _", "€_", "EUR _", "gbp _", "USD_", "US$_", "us$_", "US $_", "USD$_", "A$_", "CAD$_",
  "_€", "_ EUR", "_ pounds", "$_ USD", "EUR _/mo",
]

const amounts: List<Text> = ["1#", "1#.##", "1#,##", ".##", "1,###.##", "1.###"]

// The _ is a price.
const places: List<Text> = [
  "_", "(_)", "[_]", "\"_\"", "'_'", "‘_’", "«_»", "„_“", "`_`", "*_*", "**_**", "**'_'**", "<_>",
  "|_|", "~_", "\t_", "\n_", "now:_", "now=_", "now,_", "now;_", "now—_", "now...._", "**now:**_",
  "$20.00,_", "20 EUR,_", "$20/_",
]

const openings: List<Text> = [
  "",
  "We sent you ",
  "Your balance is ",
  "The balance for this serial number is ",
]

fn minuses(text: Str, conventions: Conventions) -> List<Int> {
  [listen(text, conventions).count("minus"), listen(text, conventions, :repeat).count("minus")]
}

test "a minus on the front of a price is heard, however that's written and whatever is round it" (
  opening_pick: u8,
  price_pick: u8,
  amount_pick: u8,
  seed: u64,
  conventions: Conventions,
) {
  price = pick(prices, price_pick).replace("_", filled(pick(amounts, amount_pick), seed))
  opening = pick(openings, opening_pick)
  for place in places {
    // What's joined to a word where a serial belongs is spelled with it, dash and all.
    if opening.contains("serial") and place.bytes.any(byte => byte is 'n' | '2') { continue }
    credit = pick(["-", "−", "–"], u8(seed % 3)) + price
    expect minuses(opening + place.replace("_", credit), conventions) == [1, 1]
    expect minuses(opening + place.replace("_", price), conventions) == [0, 0]
  }
}

test "a price with no currency keeps its minus too" (seed: u64, conventions: Conventions) {
  for place in places {
    text = "Your balance is {place.replace("_", filled("-1#.##", seed))}"

    // A full stop leaves nothing to show that it's a price, and a slash joins two numbers.
    if not place.contains("..") and not place.has('/') {
      expect minuses(text, conventions) == [1, 1]
    }
  }
}

test "a hyphen that joins a price to something, or stands apart from it, is no minus" (
  price_pick: u8,
  amount_pick: u8,
  seed: u64,
  conventions: Conventions,
) {
  price = pick(prices, price_pick).replace("_", filled(pick(amounts, amount_pick), seed))
  for before in [
    "Repair-", "Café-", "Repair (left)-", "Misc.-", "Repair - ", "Repair--", "Repair—", "- ", "5%-",
    "$5-", "EUR 5-", "US$5-", "5 euros-",
  ] {
    expect minuses(before + price, conventions) == [0, 0]
  }
}
