// Checks that a value is read as it would be alone, when what's beside it has no bearing on it.

import ../src/conventions { Conventions }
import ../src/item { Item }
import ../src/message
import ./customer { months }
import ./drawing { filled, phone_shapes, pick }

fn expect_read_apart(first: Str, second: Str, conventions: Conventions) {
  expect message.read_items("{first} {second}", conventions)
    == message.read_items(first, conventions) + message.read_items(second, conventions)
}

const counts: List<Text> = [
  "# days", "1# minutes", "2# hours a day", "# weeks", "1# months", "# years", "1#%", "2# percent",
  "# working days", "3-1# days", "10-2# days", "365 days",
]

test "a month doesn't take the count after it for a day" (
  month_pick: u8,
  seed: u64,
  conventions: Conventions,
) {
  month = pick(months, month_pick)
  for count in counts {
    expect_read_apart("in {month}", filled(count, seed), conventions)
    expect_read_apart(month[..3], filled(count, seed), conventions)
  }
}

test "a word that ends in \"day\" is like any other, unless it's a weekday" (
  conventions: Conventions,
) {
  for word in ["day", "today", "holiday", "everyday", "payday", "midday"] {
    for after in [" 24/7", " 1/2 off", "-Monday"] {
      expect message.read_items("{word}{after}", conventions)
        == [Item.word(word)] + message.read_items("aid{after}", conventions)[1..]
    }
  }
}

const dates_and_times: List<Text> = [
  "1/2/202#", "1-2-202#", "01.02.202#", "202#-03-04", "1# March", "4th March 202#", "4-Mar-202#",
  "10-1# March", "10:3#", "9am", "10 am", "2.3# p.m.", "9-5pm", "10-4 pm", "10:00-17:3#",
  "March 1#",
]

const prices: List<Text> = [
  "1#.## EUR", "1##.## dollars", "1#,## €", "1,### pounds", "$1#", "EUR 1#",
]

test "a phone number leaves the count, date, time or price after it alone" (
  shape_pick: u8,
  seed: u64,
  conventions: Conventions,
) {
  phone = filled(pick(phone_shapes + [Text("order ######")], shape_pick), seed)
  for value in counts + dates_and_times + prices {
    expect_read_apart("call {phone}", filled(value, seed), conventions)
  }
}

test "a price keeps its currency from the count, date or time after it" (
  seed: u64,
  amount_pick: u8,
  currency_pick: u8,
  conventions: Conventions,
) {
  amount = filled(pick(["#", "5#", "1,###", "1####", "1#.##"], amount_pick), seed)
  currency = pick(["€", " €", " $", " £", " EUR", " usd", " GBP", " pounds"], currency_pick)
  for value in counts + dates_and_times {
    expect_read_apart("it was {amount}{currency}", filled(value, seed), conventions)
  }
}
