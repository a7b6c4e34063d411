// Whether the last few items were a part of an amount.

import ../conventions { Currency }
import ../item { Item }
import ../numerals { Numeral }

pub data AmountCue {
  // A currency came last, or with only a minus since, and wasn't read with an amount.
  has_begun: Bool = false,
  // An amount came last, apart from its currency, its percent or its rate.
  has_ended: Bool = false,
}

pub fn AmountCue.after(self, item: Item, previous: Item) -> AmountCue {
  is_currency = names_currency(item)
  may_trail = is_currency or item is :word("percent" | "slash") or previous is :word("slash")
  AmountCue {
    has_begun: is_currency or (@has_begun and item is :word("minus")),
    has_ended: (@has_ended and may_trail) or is_amount(item),
  }
}

fn is_amount(item: Item) -> Bool {
  item is :number(_) | :price(_) or (item is :word(word) and Numeral.from_word(word) is not none)
}

fn names_currency(item: Item) -> Bool {
  item is :word(word)
    and Currency.all.any(currency => word == currency.name or word == currency.code)
}
