// Reads a value whose kind the caller knows, so that nothing has to be guessed from its look.

import ./conventions { Conventions }
import ./item { Item }
import ./message
import ./scanner { is_alphanumeric }
import ./spoken_form

pub type Kind =
  // A serial, order or tracking number, whose every character is spelled.
  | code
  // A message of its own.
  | text

// A slot with this `name` says the `value`, as its `kind` alone decides.
pub data Field { name: Text, kind: Kind, value: Text }

// Returns none if the value is blank, or doesn't fit its kind.
pub fn read_field(field: Field, conventions: Conventions) -> List<Item>? {
  plain = spoken_form.plain_typography(field.value)
  value = plain.trim()
  if value.is_empty() { return none }
  match field.kind {
    :code => code_groups(value).map(group => Item.serial(group))
    :text => message.read_items(value, conventions)
  }
}

// How many letters and digits a listener is asked to keep in mind.
const group_size = 4

// Cuts a code where it has a pause. The last character of a run is never left on its own.
fn code_groups(code: Str) -> List<Text> {
  characters = code.char_list()
  var groups = List<Text>(), group = "", run = 0
  for at, c in characters {
    if not c.is_space() { group.push_char(c) }
    run = if is_alphanumeric(c) { run + 1 } else { 0 }
    is_full = run == group_size and begins_with_two_alphanumerics(characters[at + 1..])
    if (is_full or c.is_space()) and not group.is_empty() {
      groups.push(replace(edit group, ""))
      run = 0
    }
  }

  if not group.is_empty() { groups.push(group) }
  groups
}

fn begins_with_two_alphanumerics(characters: [Char]) -> Bool {
  characters is [first, second, ..] and is_alphanumeric(first) and is_alphanumeric(second)
}
