import ./listening { america, britain, transcript }
import ./script { Line, Version }

fn read(kind: Kind, value: Str, conventions: Conventions = america) -> List<Item>? {
  read_field(Field { name: "a", kind, value }, Catalog([]), conventions)
}

// Gives the words with a | for each pause between groups, as the ticket does.
fn heard(
  kind: Kind,
  value: Str,
  conventions: Conventions = america,
  version: Version = :first,
) -> Text {
  items = read(kind, value, conventions) else return "doesn't fit"
  lines = item.script_of(items).filter(line => line != :pause(:character))
  transcript(lines, version).replace(",", " |")
}

test "a code pauses at white space, and after every fourth of a run unless one would be left" {
  expect heard(:code, "2318n0x4k") == "two three one eight | letter_n zero letter_x four letter_k"
  expect heard(:code, "1Z 999 AA1") == "one letter_z | nine nine nine | letter_a letter_a one"
  expect heard(:code, "1 \t\n2\u{a0}3") == "one | two | three"
  expect code_groups("12345 123456 1234567890") == ["12345", "1234", "56", "1234", "5678", "90"]
  expect code_groups("123-12345-123456/7") == ["123-12345-1234", "56/7"]
  expect code_groups("ÄÖÜßÉÑ") == ["ÄÖÜß", "ÉÑ"]
}

test "a symbol at either end of a code is spelled" {
  expect heard(:code, "-0012345-") == "dash zero zero one two | three four five dash"
  expect heard(:code, "(\"1\").") == "( \" one \" ) dot"
}

test "a run of any length is cut into fours, and ends with two to five" (size: u8) {
  if size < 2 { return }
  sizes = code_groups("7".repeat(size)).map(group => group.size)
  expect sizes.sum() == size
  expect sizes[..sizes.size - 1].all(full => full == 4) and 2 <= sizes[sizes.size - 1] <= 5
}

test "a phone's layout only parts its groups" {
  expect heard(:phone, "(+44) 20-7946") == "plus four four | two zero | seven nine four six"
  expect heard(:phone, each("911", "(911)", "-911.", "911)")) == "nine one one"
  expect heard(:phone, each("+1 2 3", "+ (1)2 - 3", "+1.2..3")) == "plus one | two | three"
  expect heard(:phone, "03-04-2027") == "zero three | zero four | two zero two seven"
}

test "a phone has 3 to 15 digits, however they're grouped" {
  (size, digit) = (each(0..20), each("0", "0 "))
  expect (read(:phone, "+{digit.repeat(size)}") is not none) == (3 <= size <= 15)
}

test "nothing else fits a phone" {
  value = each("15", "555-0199x", "44+20", "++4420", "555/0199", "555\n0199", "[555]", "()", "٥٥٥")
  expect read(:phone, value) is none
}

test "a date is said in the caller's order" {
  expect heard(:date, "2027-03-04") == "march fourth twenty twenty seven"
  expect heard(:date, "2027-03-04", britain) == "the fourth of march twenty twenty seven"
  expect heard(:date, "2028-03", each(america, britain)) == "march twenty twenty eight"
}

test "a date fits just if it's on the calendar from 1900 to 2099" {
  for year in 1898..=2101 {
    is_leap = year % 4 == 0 and year != 1900
    lengths = [0, 31, if is_leap { 29 } else { 28 }, 31, 30, 31, 30, 31, 31, 30, 31, 30, 31, 0]
    for month, length in lengths {
      written = "{year}-{month.zero_pad(2)}"
      is_month = 1900 <= year <= 2099 and length > 0
      expect (read(:date, written) is not none) == is_month
      for day in [0, 1, 28, 29, 30, 31, 32] {
        expect (read(:date, "{written}-{day.zero_pad(2)}") is not none)
          == (is_month and 1 <= day <= length)
      }
    }
  }
}

test "no other way to write a date fits" {
  values = "3/4/2027 2027-13 2027 2027- 2027-3 2027-03- 2027-3-04 2027-03-4 2027-03-004 2027/03/04 27-03-04 0027-03-04 2027-+3 2027-03-04T10:00 2027-03-04-05 03-04-2027"
  for value in values.words() { expect read(:date, value) is none }
}

test "a count is a quantity, however long it is" (count: Count) {
  expect heard(:count, "12500") == "twelve thousand five hundred"
  expect read(:count, "{count}") == message.read_items(count.with_commas(), america)
}

test "only plain digits below a billion fit a count" {
  expect heard(:count, "0") == "zero"
  expect read(:count, "999999999") is not none
  expect read(:count, each("007", "00", "1,250", "1000000000", "-5", "+5", "-0", "1.5", "1 2"))
    is none
  expect read(:count, "9".repeat(30)) is none
}

test "a price is the one that a message would have" (
  whole: Count,
  cents: Cents?,
  currency: Currency?,
  is_credit: Bool,
  conventions: Conventions,
) {
  minus = if is_credit { "-" } else { "" }
  amount = if cents is some(places) { "{whole}.{places.zero_pad(2)}" } else { "{whole}" }
  expect read(:price, "{minus}{currency?.sign else ""}{amount}", conventions)
    == message.read_items("{minus}{(currency else conventions.currency).sign}{amount}", conventions)
}

test "no other way to write a price fits" {
  values = "15.5 $-5 5. .50 $.50 1.505 1,50 $1,250 05 $05.00 --5 +5 $$5 5$ EUR5 ¥5 £1.50p $ - 1.+5 $1000000000"
  for value in values.words() { expect read(:price, value) is none }
  expect read(:price, each("50 EUR", "$ 5", "- 5")) is none
}

test "a text is read as a message of its own" {
  expect heard(:text, "serial 15, $15") == "serial | one five | fifteen dollars"
  expect heard(:text, "\{s} 15") == "\{ | letter_s | } fifteen"
}

test "typography is tidied, and spaces at a value's ends don't count" {
  expect read(:code, "\u{a0} 1\u{200b}–2\r\n") == [:serial("1-2")]
  expect heard(:price, " −£15.50\n") == "minus fifteen pounds and fifty pence"
  expect heard(:date, "2028‑03 ") == "march twenty twenty eight"
  expect read(:text, "\nit’s\n") == [:word("it's")]
}

test "a blank value fits no kind" {
  expect read(each(Kind.all), each("", "   ", "\t\r\n", "\u{a0}\u{200b}")) is none
}
