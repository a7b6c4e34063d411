// Reads a value whose kind the caller knows, so that nothing has to be guessed from its look.

import ./catalog { Catalog }
import ./conventions { Conventions, Currency }
import ./dates
import ./fidelity
import ./item { Item }
import ./message
import ./names
import ./notation
import ./numbers { Quantity }
import ./numerals { Count }
import ./phones
import ./prices { Cents, Price }
import ./scanner { Scanner, is_alphanumeric }
import ./spoken_form { Tidied }

pub type Kind =
  // A serial, order or tracking number, whose every character is spelled.
  | code
  // 3 to 15 digits, such as "(+44) 20-7946".
  | phone
  // 2027-03-04, or 2027-03 for a month.
  | date
  // A quantity in plain digits, below a billion.
  | count
  // Such as 50, $50 or -£15.50.
  | price
  // A message of its own.
  | text
  // A text whose words are spelled if they have no recording.
  | name

// A slot with this `name` says the `value`, as its `kind` alone decides.
pub data Field { name: Text, kind: Kind, value: Text }

// Returns none if the value is blank, or doesn't fit its kind.
pub fn read_field(field: Field, recorded: Catalog, conventions: Conventions) -> List<Item>? {
  spec written = spoken_form.plain_typography(field.value).trim()
  spec as_message = Tidied(field.value).trim()

  claim if result is some(items) {
    fidelity.is_value_of_kind(written, field.kind, items, conventions)
  }

  claim if field.kind is :text and result is some(items) {
    items == message.read_tidied(as_message, conventions)
  }

  claim if field.kind is :name and result is some(items) {
    names.is_said_as_name(message.read_tidied(as_message, conventions), items, recorded.phrases)
  }

  claim if result is some(items) { names.spells_only_unrecorded(items, recorded.phrases) }
  claim if field.kind is not :name and result is some(items) {
    every item in items { item is not :spelled(_) }
  }

  claim if field.kind is :code | :text | :name { (result is none) == written.is_empty() }

  tidied = Tidied(field.value).trim()
  value = tidied.text
  if value.is_empty() { return none }
  match field.kind {
    :code => {
      groups = code_groups(value)
      proof fidelity.serials_of_groups(groups)
      groups.map(group => Item.serial(group))
    }
    :phone => [:phone(try phones.parse(value))]
    :date => [:date(try dates.parse(value, conventions.date_order))]
    :count => [:number(:cardinal(Quantity { whole: try parse_count(value) }))]
    :price => {
      price = try parse_price(value.trim_prefix("-"), conventions.currency)
      if value.starts_with("-") { [:word("minus"), :price(price)] } else { [:price(price)] }
    }
    :text => message.read_tidied(tidied, conventions)
    :name => names.spell_unrecorded(message.read_tidied(tidied, conventions), recorded)
  }
}

fn parse_count(digits: Str) -> Count? {
  claim if result is some(count) { digits == signed_decimal(count) }

  count = try Count.of(try digits.to_int())
  if digits == "{count}" { count } else { none }
}

fn parse_price(value: Str, usual_currency: Currency) -> Price? {
  claim if result is some(price) { notation.is_plain_price(value, price, usual_currency) }

  var text = Scanner.verbatim(value)
  currency = text.attempt(prices.read_sign) else usual_currency
  whole = try parse_count(text.digits())
  places = if text.skip(".") { text.digits() } else { "00" }
  if places.size != 2 or not text.rest.is_empty() { return none }
  Price { currency, whole, cents: try Cents.of(try places.to_int()) }
}

// How many letters and digits a listener is asked to keep in mind.
const group_size = 4

// Cuts a code where it has a pause. The last character of a run is never left on its own.
fn code_groups(code: Str) -> List<Text> {
  claim result.flat_map(group => group.char_list())
    == code.char_list().filter(c => not c.is_space())

  characters = code.char_list()
  var groups = List<Text>(), group = "", run = 0
  for at, c in characters {
    invariant groups.flat_map(done => done.char_list()) + group.char_list()
      == characters[..at].filter(done => not done.is_space())

    if not c.is_space() { group.push_char(c) }
    run = if is_alphanumeric(c) { run + 1 } else { 0 }
    is_full = run == group_size and begins_with_two_alphanumerics(characters[at + 1..])
    if (is_full or c.is_space()) and not group.is_empty() {
      groups.push(replace(edit group, ""))
      run = 0
    }
  }

  if not group.is_empty() { groups.push(group) }
  groups
}

fn begins_with_two_alphanumerics(characters: [Char]) -> Bool {
  characters is [first, second, ..] and is_alphanumeric(first) and is_alphanumeric(second)
}
