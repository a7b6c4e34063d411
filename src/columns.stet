// Parts two amounts that have a tab between them, as in a table's row.

import ./context { Context }
import ./fidelity
import ./item { Item }
import ./money_clues
import ./scanner { Scanner }
import ./spacing { Shape }

// Reads the white space from a tab on, if an amount came before it.
pub fn read_gap(edit text: Scanner, context: Context) -> List<Item>? {
  claim if result is not none { text.rest.size < old text.rest.size }
  claim text.follows(old text)
  claim if result is some(found) { fidelity.is_faithful_prose(text.passed(old text), found) }

  if not context.amount.has_ended or not text.is_at_tab() or not text.skip(" ") { return none }
  spec past_tab = text
  text.skip_spaces()
  is_parted = spacing.begins_number(shape_ahead(text), :tab)
  items: List<Item> = if is_parted { [:pause(:column)] } else { [] }
  proof fidelity.read_on_in_prose(old text, items, past_tab, [], text)
  items
}

// The pause stands for the tab, so it's chosen before the next item is read. That's why any digits
// count, even a serial's, and why it looks past a minus, which a slot's edge doesn't.
fn shape_ahead(text: Scanner) -> Shape {
  var ahead = copy text
  _ = ahead.run(c => c is '"' | '\'' | '-')
  if ahead.is_at_decimal() { return :digits }
  if money_clues.is_at_currency_and_digits(ahead) { return :price }
  if ahead.word() is some(word) { spacing.shape_of_word(word) } else { :other }
}
