fn arranged(words: Str, names: [Text]) -> List<Piece> {
  Catalog(names).arrange(words.words()
    .map(word => if word == "," { Beat.pause(:clause) } else { Beat.word(word) }))
}

test "a phrase is preferred to its words" {
  expect arranged("thank you", ["thank", "you", "Thank you!"]) == [:clip(2)]
}

test "a long clip isn't taken if it would strand a word" {
  expect arranged("your hearing aid", ["your hearing", "your", "hearing aid"])
    == [:clip(1), :clip(2)]
}

test "a phrase doesn't swallow a pause" {
  expect arranged("one , five", ["one five", "one"])
    == [:clip(1), :pause(:clause), :unrecorded("five")]
}

test "the first of two clips with one name is used, and a blank name never is" {
  expect arranged("ready", ["", "READY", "ready"]) == [:clip(1)]
}

type Word = red | green | blue

// Tries every way to cover the words, and returns the least (unrecorded words, clips).
fn least_cost(words: [Word], phrases: [List<Word>]) -> (Int, Int) {
  if words.is_empty() { return (0, 0) }
  (unrecorded, clips) = least_cost(words[1..], phrases)
  var least = (unrecorded + 1, clips)
  for size in 1..=words.size {
    if not phrases.any(phrase => phrase == words[..size]) { continue }
    rest = least_cost(words[size..], phrases)
    least = min(least, (rest.0, rest.1 + 1))
  }

  least
}

fn written(words: [Word]) -> Text { words.map(word => Text(word.name)).join(" ") }

type Few = List<Word> where it.size <= 8

test "no other way to cover the words is better" (words: Few, drawn: List<List<Word>>) {
  phrases = drawn.map(phrase => phrase.first_items(3).list())
  names = phrases.map(phrase => written(phrase))
  pieces = arranged(written(words), names)
  cost = (pieces.count(piece => piece is :unrecorded(_)), pieces.count(piece => piece is :clip(_)))
  expect cost == least_cost(words, phrases)
}
