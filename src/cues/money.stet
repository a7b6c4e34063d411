// What a word such as "fee" says about the digits that come later in its sentence.

import ../item { Item }

// How far the word still leads.
pub type MoneyCue = nowhere | rest_of_line | next_item

pub fn MoneyCue.is_in_reach(self) -> Bool { self is not :nowhere }

// Returns whether an amount here would finish a phrase such as "the fee for the repair is".
pub fn MoneyCue.expects_price(self, previous: Item) -> Bool {
  leads_to_amount =
    previous is :pause(_) | :word("is" | "was" | "be" | "of" | "to" | "you" | "only" | "about")
  is_money_word(previous) or (@is_in_reach() and leads_to_amount)
}

pub fn MoneyCue.after(self, item: Item) -> MoneyCue {
  if is_money_word(item) or self is :rest_of_line { :rest_of_line } else { :nowhere }
}

fn is_money_word(item: Item) -> Bool {
  item is :word(
    "cost" | "costs" | "price" | "fee" | "total" | "balance" | "charge" | "charged" | "refund"
      | "refunded" | "pay" | "paid" | "owe"
  )
}
