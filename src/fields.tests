import ./listening { america, transcript }
import ./script { Line, Version }

fn read(kind: Kind, value: Str, conventions: Conventions = america) -> List<Item>? {
  read_field(Field { name: "a", kind, value }, conventions)
}

// Gives the words with a | for each pause between groups, as the ticket does.
fn heard(
  kind: Kind,
  value: Str,
  conventions: Conventions = america,
  version: Version = :first,
) -> Text {
  items = read(kind, value, conventions) else return "doesn't fit"
  lines = item.script_of(items).filter(line => line != :pause(:character))
  transcript(lines, version).replace(",", " |")
}

test "a code pauses at white space, and after every fourth of a run unless one would be left" {
  expect heard(:code, "2318n0x4k") == "two three one eight | letter_n zero letter_x four letter_k"
  expect heard(:code, "1Z 999 AA1") == "one letter_z | nine nine nine | letter_a letter_a one"
  expect heard(:code, "1 \t\n2\u{a0}3") == "one | two | three"
  expect code_groups("12345 123456 1234567890") == ["12345", "1234", "56", "1234", "5678", "90"]
  expect code_groups("123-12345-123456/7") == ["123-12345-1234", "56/7"]
  expect code_groups("ÄÖÜßÉÑ") == ["ÄÖÜß", "ÉÑ"]
}

test "a symbol at either end of a code is spelled" {
  expect heard(:code, "-0012345-") == "dash zero zero one two | three four five dash"
  expect heard(:code, "(\"1\").") == "( \" one \" ) dot"
}

test "a run of any length is cut into fours, and ends with two to five" (size: u8) {
  if size < 2 { return }
  sizes = code_groups("7".repeat(size)).map(group => group.size)
  expect sizes.sum() == size
  expect sizes[..sizes.size - 1].all(full => full == 4) and 2 <= sizes[sizes.size - 1] <= 5
}

test "a text is read as a message of its own" {
  expect heard(:text, "serial 15, $15") == "serial | one five | fifteen dollars"
  expect heard(:text, "\{s} 15") == "\{ | letter_s | } fifteen"
}

test "typography is tidied, and spaces at a value's ends don't count" {
  expect read(:code, "\u{a0} 1\u{200b}–2\r\n") == [:serial("1-2")]
  expect read(:text, "\nit’s\n") == [:word("it's")]
}

test "a blank value fits no kind" {
  expect read(each(Kind.all), each("", "   ", "\t\r\n", "\u{a0}\u{200b}")) is none
}
