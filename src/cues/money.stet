// What a word such as "fee" says about the digits that come later in its sentence.

import ../item { Item }
import ./mark { Mark }

// How far the word still leads.
pub type MoneyCue = nowhere | rest_of_line | next_item

pub fn MoneyCue.is_in_reach(self) -> Bool { self is not :nowhere }

// Returns whether an amount here would finish a phrase such as "the fee for the repair is".
pub fn MoneyCue.expects_price(self, previous: Item) -> Bool {
  leads_to_amount =
    previous is :pause(_) | :word("is" | "was" | "be" | "of" | "to" | "you" | "only" | "about")
  is_money_word(previous) or (@is_in_reach() and leads_to_amount)
}

pub fn MoneyCue.after(self, item: Item) -> MoneyCue {
  if is_money_word(item) or self is :rest_of_line { :rest_of_line } else { :nowhere }
}

pub fn MoneyCue.after_mark(self, mark: Mark) -> MoneyCue {
  match mark {
    // It only leads to the very start of the next line.
    :line_break => if self is :rest_of_line { :next_item } else { :nowhere }
    :comma_before_clause | :stop_in_name => :nowhere
    :minus => self  // It's a part of the next item.
    :stop_before_side => @after(:pause(mark.pause))
  }
}

fn is_money_word(item: Item) -> Bool {
  item is :word(
    "cost" | "costs" | "price" | "fee" | "total" | "balance" | "charge" | "charged" | "refund"
      | "refunded" | "pay" | "paid" | "owe"
  )
}
