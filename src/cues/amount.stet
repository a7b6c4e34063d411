// Whether the last few items were a part of an amount.

import ../conventions { Currency }
import ../item { Item }
import ../spacing

pub data AmountCue {
  // A currency came last, or with only a minus since, and wasn't read with an amount.
  has_begun: Bool = false,
  // An amount came last, apart from its currency, its percent or its rate. So a tab here may
  // need a pause.
  has_ended: Bool = false,
}

pub fn AmountCue.after(self, item: Item, previous: Item) -> AmountCue {
  is_currency = names_currency(item)
  may_trail = is_currency or item is :word("percent" | "slash") or previous is :word("slash")
  AmountCue {
    has_begun: is_currency or (@has_begun and item is :word("minus")),
    has_ended: (@has_ended and may_trail) or spacing.ends_number(spacing.shape_of(item), :tab),
  }
}

fn names_currency(item: Item) -> Bool {
  item is :word(word)
    and Currency.all.any(currency => word == currency.name or word == currency.code)
}
