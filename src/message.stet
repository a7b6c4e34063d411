// Splits a message into items, and decides from the context what its digits are.

import unicode
import ./columns
import ./context { Context }
import ./conventions { Conventions }
import ./cues/mark { Mark }
import ./dates
import ./fidelity
import ./initials
import ./item { Item }
import ./labels
import ./minus
import ./numbers
import ./phones
import ./prices
import ./prose
import ./ranges
import ./scanner { Scanner }
import ./serials
import ./setting { Setting }
import ./sides
import ./spoken_form { Tidied }
import ./times
import ./worded_numbers

pub fn read_items(message: Str, conventions: Conventions) -> List<Item> {
  // Every character is accounted for by the item that's in its place, and no item is made up.
  claim fidelity.is_faithful(
    spoken_form.plain_typography(message),
    worded_numbers.without_digits(result),
    conventions.date_order,
  )

  claim every item in result { item is not :spelled(_) }

  // This joins the claims of `read_field` about a text to those about a message.
  claim result == read_tidied(Tidied(message), conventions)

  read_tidied(Tidied(message), conventions)
}

pub fn read_tidied(message: Tidied, conventions: Conventions) -> List<Item> {
  claim fidelity.is_faithful(
    message.text,
    worded_numbers.without_digits(result),
    conventions.date_order,
  )
  claim every item in result { item is not :spelled(_) }

  var text = Scanner(message)
  var context = Context(Setting(message.text, conventions))
  var items = List<Item>()
  spec start = text
  while not text.rest.is_empty() {
    invariant context.setting.date_order == conventions.date_order and text.follows(start)

    // The items so far stand for just the text that has been passed.
    invariant fidelity.is_faithful(text.passed(start), items, conventions.date_order)

    spec before = text
    if text.attempt(ahead => sides.read_side(edit ahead, context)) is some(side) {
      proof fidelity.read_on(start, items, before, side.items, text, conventions.date_order)
      context.hear_side(side.word)
      items.extend(side.items)
      continue
    }

    at_next = copy text
    next = read_next(edit text, context)
    proof fidelity.read_on(start, items, before, next, text, conventions.date_order)
    if find_mark(next, at_next, context) is some(mark) {
      context.hear_mark(mark)
    } else {
      for item in next { context.hear(item) }
    }

    items.append(next)
  }

  proof fidelity.only_written_items(message.text, items, conventions.date_order)
  worded_numbers.with_digits(items)
}

// Marks that have the same pause may end different cues, so this looks at the text that `items`
// were read from.
fn find_mark(items: [Item], text: Scanner, context: Context) -> Mark? {
  if context.serial.is_just_after_serial and sides.is_at_stop_before_side(text) {
    return :stop_before_side
  }

  if items is [:pause(:sentence)] and initials.is_at_stop(text, context) { return :stop_in_name }
  var ahead = copy text
  if ahead.skip("\n") { return :line_break }
  if ahead.skip(",") and ahead.next_word() is some("and" | "but" | "so") {
    return :comma_before_clause
  }

  none
}

// The first reading that fits is taken, so they go from the surest to the most general. Any
// reading takes at least one character.
fn read_next(edit text: Scanner, context: Context) -> List<Item> {
  claim (old text.rest).is_empty() or text.rest.size < old text.rest.size
  claim text.follows(old text)
  claim fidelity.is_faithful(text.passed(old text), result, context.setting.date_order)

  if text.attempt(ahead => columns.read_gap(edit ahead, context)) is some(gap) { return gap }
  if text.attempt(ahead => labels.read_label(edit ahead, context)) is some(words) { return words }

  if text.attempt(ahead => serials.read_announced(edit ahead, context)) is some(serial) {
    return [:serial(serial)]
  }

  if text.attempt(ahead => read_whole_value(edit ahead, context)) is some(items) { return items }
  if text.attempt(ahead => serials.read_unannounced(edit ahead, context)) is some(serial) {
    return [:serial(serial)]
  }

  if text.attempt(prose.read_words) is some(words) { return words }
  if text.attempt(ahead => read_minus(edit ahead, context)) is some(items) { return items }
  read_character(edit text)
}

// Reads a minus, and the price after it if the two are read together.
fn read_minus(edit text: Scanner, context: Context) -> List<Item>? {
  claim if result is not none { text.rest.size < old text.rest.size }
  claim if result is some(items) {
    text.follows(old text)
      and fidelity.is_faithful(text.passed(old text), items, context.setting.date_order)
  }

  found = try minus.find(text, context)
  if not text.skip("-") { return none }
  if found is :of_number { return [:word("minus")] }
  spec at_price = text
  value = text.attempt(ahead => read_whole_value(edit ahead, context.past_minus())) else []
  spec order = context.setting.date_order
  proof fidelity.read_on(old text, [:word("minus")], at_price, value, text, order)
  [Item.word("minus")] + value
}

// Reads one character that's no part of a word or a value.
fn read_character(edit text: Scanner) -> List<Item> {
  claim text.follows(old text) and fidelity.is_faithful_prose(text.passed(old text), result)

  mark = text.next() else return []
  if prose.mark_item(mark) is some(item) { [item] } else { [] }
}

// Reads a value or a range of them, unless it's only the start of something longer.
fn read_whole_value(edit text: Scanner, context: Context) -> List<Item>? {
  claim if result is not none { text.rest.size < old text.rest.size }
  claim if result is some(items) {
    text.follows(old text)
      and fidelity.is_faithful(text.passed(old text), items, context.setting.date_order)
  }

  spec order = context.setting.date_order
  start = text.rest
  value = try read_value(edit text, context)
  spec at_dash = text
  range = text.attempt(ahead => {
    if not ahead.skip("-") { return none }
    spec after_dash = ahead
    end = try read_value(edit ahead, context)
    items = try ranges.range(value, end, ahead.since(start), ahead)
    proof fidelity.read_range(old text, at_dash, after_dash, ahead, items, order)
    items
  })

  var found: List<Item> = range else [value]
  if not text.is_at_end_of_number() {
    if not is_price(found, context) or not prices.is_at_short_rate(text) { return none }
    if labels.is_at_slash_and_label(text, context) { return found }
    spec at_slash = text
    rate = try prose.read_slash_and_word(edit text)
    proof fidelity.read_on(old text, found, at_slash, rate, text, order)
    found.append(rate)
  }

  spec at_end = text
  _ = text.skip_before("-", unicode.is_letter)  // "15-day" has no pause in it.
  proof fidelity.read_on(old text, found, at_end, [], text, order)
  found
}

// The amount of "$1.239" or "$-5" is read as a number, after the word for its currency.
fn is_price(values: [Item], context: Context) -> Bool {
  values.any(value => value is :price(_) or (value is :number(_) and context.amount.has_begun))
}

fn read_value(edit text: Scanner, context: Context) -> Item? {
  claim if result is not none { text.rest.size < old text.rest.size }
  claim if result is some(item) {
    text.follows(old text)
      and fidelity.is_written_as(item, text.passed(old text), context.setting.date_order)
  }

  if text.attempt(ahead => dates.read_date(edit ahead, context)) is some(date) {
    return :date(date)
  }

  if text.attempt(times.read_time) is some(time) { return :time(time) }
  if text.attempt(ahead => prices.read_price(edit ahead, context)) is some(price) {
    return :price(price)
  }

  if text.attempt(ahead => phones.read_phone(edit ahead, context)) is some(phone) {
    return :phone(phone)
  }

  :number(try numbers.read_number(edit text, context.serial.stage is not :absent))
}
