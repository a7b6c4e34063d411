expect plain_typography("it’s\u{a0}“re\u{ad}ady”\t3–5\r\n") == "it's \"ready\" 3-5 \n"
expect words_of_name("Thank you for calling.") == ["thank", "you", "for", "calling"]
expect words_of_name("Follow‑up") == ["follow", "up"]
expect words_of_name("Cafe\u{301}") == ["café"]
expect words_of_name("letter_a") == ["letter_a"]
expect words_of_name(" ") == []
