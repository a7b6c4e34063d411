fn marks(template: Str) -> List<Part> { split(template).filter(part => part is not :stretch(_)) }

test "a slot is a name of lower case letters, digits and underscores, in braces" {
  expect split("To \{a_1}\{_}.")
    == [:stretch("To "), :slot("a_1"), :stretch(""), :slot("_"), :stretch(".")]
  expect split("") == [:stretch("")]
}

test "any other brace is a stray one, at its offset in bytes" {
  expect marks("\{}") == [:stray_brace(0), :stray_brace(1)]
  expect marks(each("\{aB}", "\{a }", "\{a-}", "\{é}")) == [:stray_brace(0), :stray_brace(3)]
  expect marks("\{\{a}}") == [:stray_brace(0), :slot("a"), :stray_brace(4)]
  expect marks("€\u{200b}’\{a") == [:stray_brace(9)]
}

test "a slot is touched by a letter, a digit, a hyphen or a currency's sign, on either side" {
  c = each("t", "É", "e\u{301}", "0", "-", "–", "−", "$", "£", "€", "\u{200b}t\u{200b}")
  expect is_touched(split(each("x {c}\{a}", "\{a}{c} x")), 1)
}

test "it isn't touched by anything else" {
  c = each("", " ", "\n", "#", "/", ".", "(", "%", "_", "'", "+", "—", "\u{a0}")
  expect not is_touched(split("{c}\{a}{c}"), 1)
  expect not is_touched(split("\{a}\{b}"), each(1, 3))
}
