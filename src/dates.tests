import ./listening { britain, heard, heard_in, repeated }

test "the caller's convention decides which number is the day" {
  written = each("03/04/2027", "3-4-2027", "3.4.2027")
  expect heard(written) == "march fourth, twenty twenty seven"
  expect heard_in(britain, written) == "the third of april, twenty twenty seven"
}

test "a date that begins with its year means the same everywhere" {
  expect heard("2027-03-04") == "march fourth, twenty twenty seven"
  expect heard_in(britain, "2027-03-04") == "the fourth of march, twenty twenty seven"
}

test "a date with its month's name is said in the order that it's written" {
  expect heard_in(britain, each("March 4, 2027", "Mar. 4th 2027"))
    == "march fourth, twenty twenty seven"
  expect heard(each("4 March 2027", "the 4th of March, 2027", "04-MAR-2027", "4 Mar. 2027"))
    == "the fourth of march, twenty twenty seven"
  expect heard("Sept 2027") == "september twenty twenty seven"
  expect heard("on 1 May.") == "on the first of may"
}

expect heard("1/1/2000, 1/1/2005")
  == "january first, two thousand, january first, two thousand five"

expect heard("1/1/1905, 1/1/05, 1/1/48")
  == "january first, nineteen oh five, january first, oh five, january first, forty eight"

test "a day and a month alone need a word that leads to a date" {
  expect heard("by 3/4") == "by march fourth"
  expect heard("Friday 3/4") == "friday march fourth"
  expect heard("about 3/4") == "about, three, slash, four"
}

test "what isn't on the calendar is said as written, and never corrected" {
  expect heard("2/29/2028") == "february twenty ninth, twenty twenty eight"
  expect heard("2/29/2027") == "two, slash, two, nine, slash, two, zero, two, seven"
  expect heard("13/1/27") == "one, three, slash, one, slash, two, seven"
  expect heard("April 31") == "april thirty one"
}

test "what only looks like a date isn't one" {
  expect heard("Order 12 may be late") == "order twelve may be late"
  expect heard("1.2.27") == "one, dot, two, dot, two, seven"
  expect heard("in March. 4 are left") == "in march, four are left"
  expect heard("2027-03-04-1").starts_with("two, zero, two, seven, dash")
  expect heard("in May 20 dollars") == "in may twenty dollars"
  expect heard("on 4 March 10:30").starts_with("on the fourth of march")
}

test "a number before a whole date isn't taken for its day" {
  expect heard("Room 12 March 4, 2027") == "room twelve march fourth, twenty twenty seven"
  expect heard("On 12 March 4 are due") == "on the twelfth of march, four are due"
}

test "the repeat gives a confusable day or year digit by digit" {
  expect repeated("May 13, 2030")
    == "may thirteenth, that is one three, twenty thirty, that is two zero three zero"
}

test "every day of eight years is read as that day, however it's written" {
  start = time.Date.of(2024, 1, 1) else panic("that's a date")
  for days in 0..8 * 365 {
    date = start.plus_days(days) else panic("that's near enough")
    named = "{Month.all[date.month - 1].name} {date.day}, {date.year}"
    expect heard(named).contains(",")
    expect heard("{date}") == heard(named)
    expect heard("{date.month}/{date.day}/{date.year}") == heard(named)
    expect heard_in(britain, "{date.day}/{date.month}/{date.year}") == heard_in(britain, "{date}")
  }
}

test "a word that only ends in \"day\" doesn't lead to a date" {
  expect heard_in(britain, "Call us today 24/7") == "call us today, two, four, slash, seven"
}

test "a number with a unit isn't the day of the month before it" {
  expect heard("In May 15% off") == "in may fifteen percent off"
  expect heard("Ask Jan 2 days ahead") == "ask jan two days ahead"
}
