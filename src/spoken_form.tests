expect plain_typography("it’s\u{a0}“re\u{ad}ady”\t3–5\r\n") == "it's \"ready\" 3-5 \n"
expect words_of_name("Thank you for calling.") == ["thank", "you", "for", "calling"]
expect words_of_name("Follow‑up") == ["follow", "up"]
expect words_of_name("Cafe\u{301}") == ["café"]
expect words_of_name("letter_a") == ["letter_a"]
expect words_of_name(" ") == []

// The proof that reading loses nothing starts from what this returns.
test "every letter, digit and symbol that can be seen is kept in its place" {
  for code in 0..0x2_0000 {
    c = Char.of(u32(code)) else continue
    is_visible =
      unicode.category(c).label[0] is 'L' | 'N' | 'P' | 'S' and not unicode.is_default_ignorable(c)
    if is_visible and not "‐‑‒–−‘’“”".contains("{c}") {
      expect plain_typography("0{c}1") == "0{unicode.nfc("{c}")}1"
    }
  }
}

expect plain_typography("‐‑‒–−‘’“”") == "-----''\"\""

test "plain text of any length is left as it is" (bytes: List<u8>, times: u8) {
  text = bytes.map(byte => "{Char(' ' + byte % 95)}").join("").repeat(times)
  expect plain_typography(text) == text
}
