import ./listening { heard, repeated }

expect heard("Fifty-two days") == "fifty two days"
expect repeated("Fifty-two days") == "fifty two, that is five two, days"
expect repeated("a FIFTEEN-DAY trial") == "a fifteen, that is one five, day trial"
expect repeated("the thirtieth one") == "the thirtieth, that is three zero, one"
expect repeated("a hundred and fifteen") == "a hundred and fifteen, that is one one five"
expect repeated("fifteen hundred and up") == "fifteen hundred, that is one five zero zero, and up"
expect repeated("nineteen fifty") == "nineteen, that is one nine, fifty, that is five zero"
expect repeated("one or twenty") == "one or twenty"

test "a number is repeated the same way in words as in digits" (count: Count) {
  expect repeated(heard(count.with_commas())) == repeated(count.with_commas())
}

test "the repeat doesn't explain a number with another's digits" {
  expect repeated("2 hundred and fifty") == "two hundred and fifty, that is five zero"
  expect repeated("a thirty-second wait") == "a thirty, that is three zero, second wait"
}
