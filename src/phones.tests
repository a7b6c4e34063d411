import ./listening { heard, repeated }

const example = "five five five, zero one zero, zero one nine nine"

test "a number that looks like a phone number is said in its groups" {
  written = each("555-010-0199", "(555) 010-0199", "(555)010-0199", "555.010.0199", "555 010 0199")
  expect heard("{written}.") == example
  expect repeated(written) == example
}

expect heard("1-555-010-0199") == "one, {example}"
expect heard("+1 (555) 010-0199") == "plus one, {example}"

expect heard("+33 1 23 45 67 80")
  == "plus three three, one, two three, four five, six seven, eight zero"

expect heard("020 7946 0958") == "zero two zero, seven nine four six, zero nine five eight"

test "the words before them decide what the same digits are" {
  expect heard("Call 555-0199") == "call, five five five, zero one nine nine"
  expect heard("Aid 555-0199") == "aid, five, five, five, dash, zero, one, nine, nine"
  expect heard("Ext. 1550") == "ext, one five five zero"
  expect heard("Dial 911 or ext. 15") == "dial, nine one one, or ext, one five"
  expect heard("Call 15 minutes early") == "call fifteen minutes early"
  expect heard("We fixed 1550") == "we fixed one thousand five hundred fifty"
  expect heard("Call in 15 days") == "call in fifteen days"
  expect heard("Call on 3-4-2027") == "call on march fourth, twenty twenty seven"
}

test "a number after a phone number isn't taken for more of it" {
  written = each("555-010-0199", "555 010 0199")
  expect heard("Call {written} 24 hours a day") == "call, {example}, twenty four hours a day"
  expect heard("Call {written} 100 dollars") == "call, {example}, one hundred dollars"
  expect heard("Call {written} 15 aids") == "call, {example}, fifteen aids"
  expect heard("Call 555-0199 312 batteries").ends_with("three hundred twelve batteries")
  expect heard("Call 555-0199 7 days a week")
    == "call, five five five, zero one nine nine, seven days a week"
}

expect heard("10.25 20.25") == "ten point two five, twenty point two five"

test "near the word serial, a dash isn't dropped for a pause" {
  expect heard("We have serial 7 and 555-010-0199").count("dash") == 2
  expect heard("For serial 7, call 555-010-0199") == "for serial, seven, call, {example}"
}

const toll_free = "eight zero zero, five five five, zero one nine nine"

test "after a serial number, a plus, brackets or an \"at\" still mark a phone number" {
  (text, ending) = each(
    (
      "Serial number 0012345 is ready, so contact us at +44 20 7946 0958.",
      "at, plus four four, two zero, seven nine four six, zero nine five eight",
    ),
    ("Serial number 0012345 is ready, and our number is (800) 555-0199.", "is, {toll_free}"),
    ("Call us with your serial number at 800-555-0199.", "at, {toll_free}"),
  )
  expect heard(text).ends_with(ending)
  expect repeated(text).ends_with(ending)
}

test "a plus marks a phone number in brackets after a serial, or after a later colon" {
  text = each("About serial 7 (+44 20 7946 0958)", "Quote your serial to us: +44 20 7946 0958")
  expect heard(text)
    .ends_with("plus four four, two zero, seven nine four six, zero nine five eight")
}

test "a serial number that's written like a phone number keeps its dashes" {
  label = each("The serial number of your aid is", "Serial number, left aid:")
  expect heard("{label} {each("(800) ", "+1 ")}555-0199").contains("dash")
  expect heard("Serial number (012) (800) 555-0199").contains("dash")
  expect heard("Serial numbers 800-555-0198 (left) and 800-555-0199 (right) are ready.")
      .count("dash")
    == 4
}

test "after a serial number, other values that follow \"at\" or \"on\" aren't phone numbers" {
  expect heard("Call about serial 7 on 1-15-2027")
    .ends_with("january fifteenth, twenty twenty seven")
  expect heard("Call about serial 7 at 10.30-11.30am")
    .ends_with("to eleven thirty letter_a letter_m")
}

test "a value after digits in spaced groups isn't taken for more of a phone number" {
  expect heard("Call 555 0199 24 hours a day").ends_with("nine nine, twenty four hours a day")
  expect heard("Call 555 010 0199 2027-03-04")
    == "call, {example}, march fourth, twenty twenty seven"
  expect heard("Order 123456 3 March 2027").ends_with("the third of march, twenty twenty seven")
  expect heard("Call about order 123456 49.99 EUR")
    .ends_with("forty nine euros and ninety nine cents")
}

test "no group of a phone number is said as a quantity" {
  expect heard("Call 1-555-010 1550")
    == "call, one, five five five, zero one zero, one five five zero"
  expect heard("Call +49 30 1234 56 78 today").ends_with("five six, seven eight, today")
  expect heard("Call +49 171 234 567 89.").ends_with("five six seven, eight nine")
  expect heard("Call (+44) 20 7946 0958").starts_with("call, plus four four, two zero")
}
