// Splits a message into items, and decides from the context what its digits are.

import ./context { Context }
import ./item { Item }
import ./prose
import ./scanner { Scanner }
import ./serials
import ./spoken_form

pub fn read_items(message: Str) -> List<Item> {
  plain = spoken_form.plain_typography(message)
  var text = Scanner(plain), context = Context(plain), items = List<Item>()
  while not text.rest.is_empty() {
    for item in read_next(edit text, context) {
      context.hear(item)
      items.push(item)
    }
  }

  items
}

// The first reading that fits is taken, so they go from the surest to the most general.
fn read_next(edit text: Scanner, context: Context) -> List<Item> {
  if text.attempt(ahead => serials.read_label(edit ahead, context)) is some(words) {
    return words.map(word => Item.word(word))
  }

  if text.attempt(ahead => serials.read_announced(edit ahead, context)) is some(serial) {
    return [:serial(serial)]
  }

  if text.attempt(serials.read_unannounced) is some(serial) { return [:serial(serial)] }
  if text.attempt(prose.read_words) is some(words) { return words }
  mark = text.next() else return []
  if prose.mark_item(mark) is some(item) { [item] } else { [] }
}
