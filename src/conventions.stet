// What a message's writer takes for granted, and so what the caller has to tell the library.

// A case's name is the word for several of its units.
pub table Currency | sign: Str | code: Str | unit: Str | cent: Str | cents: Str {
  dollars          | "$"       | "usd"     | "dollar"  | "cent"    | "cents"
  pounds           | "£"       | "gbp"     | "pound"   | "penny"   | "pence"
  euros            | "€"       | "eur"     | "euro"    | "cent"    | "cents"
}

const signs: List<Char> = Currency.all.flat_map(currency => currency.sign.char_list())

pub fn is_currency_sign(c: Char) -> Bool { signs.has(c) }

pub type DateOrder = month_first | day_first

pub data Conventions {
  // Whether 03/04/2027 is March 4th or the 3rd of April.
  date_order: DateOrder,
  // The currency of a price that's written without one, as in "it costs 49.99", unless its
  // message names another.
  currency: Currency,
}
