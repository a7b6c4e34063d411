// Parts two amounts that have a tab between them, as in a table's row.

import ./context { Context }
import ./fidelity
import ./item { Item }
import ./money_clues
import ./numerals { Numeral }
import ./scanner { Scanner }

// Reads the white space from a tab on, if an amount came before it.
pub fn read_gap(edit text: Scanner, context: Context) -> List<Item>? {
  claim if result is not none { text.rest.size < old text.rest.size }
  claim text.follows(old text)
  claim if result is some(found) { fidelity.is_faithful_prose(text.passed(old text), found) }

  if not context.amount.has_ended or not text.is_at_tab() or not text.skip(" ") { return none }
  spec past_tab = text
  text.skip_spaces()
  items: List<Item> = if is_at_amount(text) { [:pause(:column)] } else { [] }
  proof fidelity.read_on_in_prose(old text, items, past_tab, [], text)
  items
}

fn is_at_amount(text: Scanner) -> Bool {
  var ahead = copy text
  _ = ahead.run(c => c is '"' | '\'' | '-')
  if ahead.is_at_decimal() or money_clues.is_at_currency_and_digits(ahead) { return true }

  // "2 million" is one amount.
  ahead.word() is some(word) and Numeral.from_word(word) is some(numeral) and numeral.value < 100
}
