// Checks that the ways round README.md's known limits are heard as they're meant. Those for lists
// of serials are in src/serials.tests.

import ../phone_prompts { vocabulary }
import ../src/fields { Field }
import ../src/listening { heard }
import ./calling { hear }

test "a price field keeps the sign in its value" {
  expect hear("\{fee}", [Field { name: "fee", kind: :price, value: "€15" }], vocabulary()).first
    == "fifteen euros"
}

test "a price that's written as README.md advises is heard whole" {
  expect heard("€1,250.50") == "one thousand two hundred fifty euros and fifty cents"
  expect heard("Your balance is -€1,250.00")
    == "your balance is minus one thousand two hundred fifty euros"
  expect heard("Your balance is -$15.50") == "your balance is minus fifteen dollars and fifty cents"
  expect heard("Price: 49.99 francs") == "price, forty nine point nine nine francs"
  expect heard("$15, 50 days ago") == "fifteen dollars, fifty days ago"
  expect heard("serial number is -€15") == "serial number is minus fifteen euros"
}

test "a serial that's written as README.md advises is spelled" {
  expect heard("Serial numbers: left 1550, right 15").ends_with("right, one, five")
  expect heard("S/N: MAR-05").ends_with("letter_r, dash, zero, five")
}

test "a phone number that's written as README.md advises is dialed, and nothing else is" {
  expect heard("Dial 999") == "dial, nine nine nine"
  expect heard("Call Jan at 06 12 34 56 78").starts_with("call jan at, zero six, one two,")
  expect heard("Call us 9:00 to 17:00") == "call us nine o'clock to seventeen hundred"
}
