// Pins pairs of messages that differ only where two similar rules do, so that tidying the code
// can't make one rule of them by mistake. Some of these answers are README.md's known limits.

import ../src/fields { Field }
import ../src/item
import ../src/catalog { Catalog }
import ../src/listening { america, heard, transcript }
import ../src/template { fill }

fn words(text: Str) -> Text { heard(text).replace(",", "") }

const as_serial = "one zero dash one two dash two zero one five"
const as_date = "october twelfth twenty fifteen"

test "\"numbers\" anywhere in the sentence lets \"and\" lead to another serial" {
  expect words("The numbers in your serial are 1550 and 10-12-2015.")
    .ends_with("one five five zero and {as_serial}")
  expect words("The digits in your serial are 1550 and 10-12-2015.")
    .ends_with("one five five zero and {as_date}")
}

test "which verbs lead to a serial depends on what has come since its label" {
  expect words("The serial number on the case ends 10-12-2015.").ends_with(as_serial)
  expect words("Serial number J. Lee will be 10-12-2015.").ends_with(as_serial)
  expect words("The serial number, on the case, ends 10-12-2015.").ends_with(as_date)
}

test "each cue treats the full stop of an initial in its own way" {
  expect words("The serial number for Ann B. Lee is 1550, and the fee is 49.99.")
    .ends_with("is one five five zero and the fee is forty nine dollars and ninety nine cents")
  expect words("The fee for Ann B. Lee is 49.99.").ends_with("forty nine point nine nine")
  expect words("Call about the serial number for J. Lee on 555-010-0199.")
    .ends_with("on five five five zero one zero zero one nine nine")
}

test "a hyphen is a minus before a price or a number, but not before a serial" {
  expect words("Your balance is -CA$1.239.")
    == "your balance is minus ca dollars one point two three nine"
  expect words("It was -5 degrees, or -.5.") == "it was minus five degrees or minus zero point five"
  expect words("Serial number -1550") == "serial number one five five zero"
}

test "prices that are said as decimals may still be a range and have a rate" {
  expect words("Prices are in euros. It costs 49.99-59.99/mo.")
    .ends_with("it costs forty nine point nine nine to fifty nine point nine nine slash mo")
}

test "a tab is only a pause between two amounts" {
  expect heard("Insurance\t-$50.00\t$15/mo\ttwenty")
    == "insurance minus fifty dollars, fifteen dollars slash mo, twenty"
  expect words("Serial numbers\t0017\t0018")
    == "serial numbers zero zero one seven zero zero one eight"
}

test "a tab before a credit is a pause in a message, but not between two slots" {
  expect heard("$20\t-$15") == "twenty dollars, minus fifteen dollars"

  given = [
    Field { name: "a", kind: :price, value: "20" },
    Field { name: "b", kind: :price, value: "-15" },
  ]
  parts = fill("\{a}\t\{b}", given, Catalog([]), america).parts
  expect transcript(item.script_of_parts(parts), :first) == "twenty dollars minus fifteen dollars"
}

test "\"working\" is enough for a range, but only \"working days\" ends a phone number" {
  expect words("It takes 3-5 working weeks.") == "it takes three to five working weeks"
  expect words("Call 555 0199 15 working days").ends_with("nine nine fifteen working days")
  expect words("Call 555 0199 15 working weeks").ends_with("nine nine one five working weeks")
}
