// Splits a message into items, and decides from the context what its digits are.

import unicode
import ./context { Context }
import ./conventions { Conventions }
import ./dates
import ./item { Item }
import ./numbers
import ./phones
import ./prices
import ./prose
import ./ranges
import ./scanner { Scanner }
import ./serials
import ./sides
import ./spoken_form
import ./times
import ./worded_numbers

pub fn read_items(message: Str, conventions: Conventions) -> List<Item> {
  plain = spoken_form.plain_typography(message)
  var text = Scanner(plain), context = Context(plain, conventions), items = List<Item>()
  while not text.rest.is_empty() {
    if text.attempt(ahead => sides.read_side(edit ahead, context)) is some(side) {
      context.hear_side(side.word)
      items.extend(side.items)
      continue
    }

    for item in read_next(edit text, context) {
      context.hear(item)
      items.push(item)
    }
  }

  worded_numbers.with_digits(items)
}

// The first reading that fits is taken, so they go from the surest to the most general. Any
// reading takes at least one character.
fn read_next(edit text: Scanner, context: Context) -> List<Item> {
  claim (old text.rest).is_empty() or text.rest.size < old text.rest.size

  if text.attempt(ahead => serials.read_label(edit ahead, context)) is some(words) {
    return words.map(word => Item.word(word))
  }

  if text.attempt(ahead => serials.read_announced(edit ahead, context)) is some(serial) {
    return [:serial(serial)]
  }

  if text.attempt(ahead => read_whole_value(edit ahead, context)) is some(items) { return items }
  if text.attempt(serials.read_unannounced) is some(serial) { return [:serial(serial)] }
  if text.attempt(prose.read_words) is some(words) { return words }
  if context.serial is not :next and numbers.skip_minus(edit text) { return [:word("minus")] }

  mark = text.next() else return []
  if prose.mark_item(mark) is some(item) { [item] } else { [] }
}

// Reads a value or a range of them, unless it's only the start of something longer.
fn read_whole_value(edit text: Scanner, context: Context) -> List<Item>? {
  claim if result is not none { text.rest.size < old text.rest.size }

  start = text.rest
  value = try read_value(edit text, context)
  range = text.attempt(ahead => {
    if not ahead.skip("-") { return none }
    end = try read_value(edit ahead, context)
    ranges.range(value, end, ahead.since(start), ahead)
  })

  if not text.is_at_end_of_number() { return none }
  _ = text.skip_before("-", unicode.is_letter)  // "15-day" has no pause in it.
  range else [value]
}

fn read_value(edit text: Scanner, context: Context) -> Item? {
  claim if result is not none { text.rest.size < old text.rest.size }

  if text.attempt(ahead => dates.read_date(edit ahead, context)) is some(date) {
    return :date(date)
  }

  if text.attempt(times.read_time) is some(time) { return :time(time) }
  if text.attempt(ahead => prices.read_price(edit ahead, context)) is some(price) {
    return :price(price)
  }

  if text.attempt(ahead => phones.read_phone(edit ahead, context)) is some(phone) {
    return :phone(phone)
  }

  :number(try numbers.read_number(edit text, context.serial is not :absent))
}
