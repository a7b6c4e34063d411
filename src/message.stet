// Splits a message into items.

import ./item { Item }
import ./prose
import ./scanner { Scanner }
import ./spoken_form

pub fn read_items(message: Str) -> List<Item> {
  plain = spoken_form.plain_typography(message)
  var text = Scanner(plain), items = List<Item>()
  while not text.rest.is_empty() { items.append(read_next(edit text)) }
  items
}

fn read_next(edit text: Scanner) -> List<Item> {
  if text.attempt(prose.read_words) is some(words) { return words }
  mark = text.next() else return []
  if prose.mark_item(mark) is some(item) { [item] } else { [] }
}
