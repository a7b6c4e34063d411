import ./listening { heard, repeated }

expect heard("0, 7, 21, 100") == "zero, seven, twenty one, one hundred"
expect heard("1550") == "one thousand five hundred fifty"
expect heard("2,000,019") == "two million nineteen"
expect heard("1.05") == "one point zero five"
expect heard("0.5%") == "zero point five percent"
expect heard("1st, 22ND, 100th") == "first, twenty second, one hundredth"
expect heard("a 30-day trial") == "a thirty day trial"

test "digits that aren't written as a quantity are spelled out" {
  expect heard("007") == "zero, zero, seven"
  expect heard("12345") == "one, two, three, four, five"
  expect heard("1,23") == "one, comma, two, three"
  expect heard("1.2.3") == "one, dot, two, dot, three"
  expect heard("15-B") == "one, five, dash, letter_b"
  expect heard("1,000,000,001").starts_with("one, comma, zero, zero, zero, comma,")
}

test "later in a sentence about a serial number, only short numbers are quantities" {
  expect heard("Serial 7 and 150 take 15 days. 150")
    == "serial, seven, and, one, five, zero, take fifteen days, one hundred fifty"
}

test "the repeat gives a confusable number digit by digit" {
  expect repeated("in 15 days") == "in fifteen, that is one five, days"
  expect repeated("in 50 days") == "in fifty, that is five zero, days"
  expect repeated("113") == "one hundred thirteen, that is one one three"
  expect repeated("the 30th") == "the thirtieth, that is three zero"
  expect repeated("15.5") == "fifteen, that is one five, point five"
  expect repeated("12, 20, 105") == "twelve, twenty, one hundred five"
}

test "any number that sounds like a teen or a ten is given digit by digit" (count: Count) {
  first = heard(count.with_commas())
  is_confusable = first.replace("twenty", "").contains("ty") or first.contains("teen")
  digits = "{count}".char_list().map(digit => heard("{digit}")).join(" ")
  expect repeated(count.with_commas())
    == if is_confusable { "{first}, that is {digits}" } else { first }
}

test "two numbers side by side aren't heard as one" {
  expect heard("Item 100 $15.00") == "item one hundred, fifteen dollars"
  expect repeated("{each("20", "twenty")} $5 coupons") == "twenty, five dollars coupons"
  expect heard("3/4/2030 9am") == "march fourth, twenty thirty, nine letter_a letter_m"
  expect heard("50 six-packs") == "fifty, six packs"
  expect heard("2 million, twenty five") == "two million, twenty five"
}

test "a serial number that ends like an ordinal is spelled" {
  expect heard("15ST") == "one, five, letter_s, letter_t"
  expect heard("641772ND") == "six, four, one, seven, seven, two, letter_n, letter_d"
}
