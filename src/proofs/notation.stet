// Lemmas that put a value's text together from the parts that a reader has passed.

part of notation

pub proof fn short_digits(digits: [u8], n: Int) {
  require spelling.is_digits(digits), digits.size <= 2, parsed_int(digits) == n
  claim is_padded(digits, n)
  claim if digits.size == 2 { digits == zero_padded(n, 2) }
}

pub proof fn one_more_group(text: [u8], joint: u8, group: [u8]) {
  require joint is ',' | ' ', spelling.is_digits(group), group.size == 3
  require is_in_thousands(text, joint)
  claim without(text + [joint] + group, joint) == without(text, joint) + group
  claim is_in_thousands(text + [joint] + group, joint)
}

pub proof fn price_of_parts(before: [u8], amount: [u8], after: [u8], price: Price) {
  require is_currency(before, price.currency), is_currency(after, price.currency)
  require is_amount_after(before, amount, price)
  claim is_price(before + amount + after, price)

  text = before + amount + after
  (from, to) = (before.size, before.size + amount.size)
  prove text[..from] == before and text[from..to] == amount and text[to..] == after
}

pub proof fn half_of_parts(first: [u8], second: [u8], ending: [u8], half: Half) {
  require lowered(first) + lowered(second) == half.name, ending == "" or ending == "."
  claim names_half(first + "." + second + ending, half)
}

pub proof fn time_of_parts(hour: [u8], minute: [u8], half: [u8], time: Time) {
  require is_padded(hour, time.hour), is_minute(minute, time.minute), is_half(half, time.half)
  claim is_time(hour + minute + half, time)

  text = hour + minute + half
  (from, to) = (hour.size, hour.size + minute.size)
  prove text[..from] == hour and text[from..to] == minute and text[to..] == half
}

pub proof fn date_of_digits(text: [u8], date: Date, month: [u8], day: [u8], joint: u8) {
  require is_padded(month, Int(date.month) + 1), date.day is some(number) and is_padded(day, number)
  require joint is '/' | '-' | '.', is_laid_out(text, date, month, day, [joint])
  claim is_date_in_digits(text, date)
}

pub proof fn month_first_of_parts(month: [u8], day: [u8], year: [u8], date: Date) {
  require is_month(month, date.month),
    is_day_after_month(day, date.day),
    is_closing_year(year, date.year)
  claim is_month_first(month + day + year, date)

  text = month + day + year
  (from, to) = (month.size, month.size + day.size)
  prove text[..from] == month and text[from..to] == day and text[to..] == year
}

pub proof fn day_first_of_parts(day: [u8], month: [u8], year: [u8], date: Date) {
  require date.day is some(number) and is_day_before_month(day, number)
  require is_month(month, date.month), is_closing_year(year, date.year)
  claim is_day_first(day + month + year, date)

  text = day + month + year
  (from, to) = (day.size, day.size + month.size)
  prove text[..from] == day and text[from..to] == month and text[to..] == year
}
