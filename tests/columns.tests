// Checks that amounts with a tab between them are heard apart, and that a tab is otherwise a space.

import ../src/catalog { Catalog }
import ../src/conventions { Conventions }
import ../src/fields { Field, read_field }
import ../src/message
import ./customer { listen }
import ./drawing { filled, phone_shapes, pick }

const amounts: List<Text> = [
  "#", "1#", "1##", "1,###", "$#", "$1##", "£ 1##.##", "EUR 1#", "USD 1##.##", "1## EUR",
  "1##.## EUR", "1##,## €", "1#€", "$1 ###.##", "1##.## pounds", "-$1#", "-EUR 1#", "US$1#",
  "$1#/mo", "1#%", "$# million", "twenty", "five", "\"$1#\"",
]

const gaps: List<Text> = ["\t", "\t\t", " \t", "\t ", " \t\u{a0}\t "]

test "each amount of a row is heard as it is alone, with a pause between them" (
  first_pick: u8,
  gap_pick: u8,
  seed: u64,
  conventions: Conventions,
) {
  first = filled(pick(amounts, first_pick), seed)
  for shape in amounts {
    second = filled(shape, seed / 1000)
    for opening in ["Aid\t", "Total\t", "It costs "] {
      expect listen(opening + first + pick(gaps, gap_pick) + second, conventions)
        == "{listen(opening + first, conventions)}, {listen(second, conventions)}"
    }
  }
}

test "a text or a name keeps its columns, as a message does" (
  first_pick: u8,
  second_pick: u8,
  seed: u64,
  conventions: Conventions,
) {
  row = filled("Total\t{pick(amounts, first_pick)}\t{pick(amounts, second_pick)}", seed)
  wanted = message.read_items(row, conventions)
  recorded = Catalog(wanted.filter_map(item => if item is :word(word) { word } else { none }))
  field = Field { name: "a", kind: each(:text, :name), value: row }
  expect read_field(field, recorded, conventions) == wanted
}

const spaced_values: List<Text> = [
  "EUR 1#.##",
  "1# €",
  "1# dollars",
  "# million",
  "March 1#, 202#",
  "1# March",
  "9 am",
  "1# days",
  "serial number ZN ####",
  "serials 1# (left) and 2# (right)",
  "the fee is 1#.##",
  "at -.#",
]

test "inside any one value, a tab is heard as a space is" (seed: u64, conventions: Conventions) {
  for shape in spaced_values + phone_shapes.map(phone => "call {phone}") {
    text = filled(shape, seed)
    expect listen(text.replace(" ", "\t"), conventions) == listen(text, conventions)
  }
}
