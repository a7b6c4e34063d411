// Checks how far a word such as "fee" leads, against the same message with a plain word instead.

import ../src/conventions { Conventions }
import ./customer { listen }
import ./drawing { filled, pick }

const money_words: List<Text> = [
  "cost", "costs", "price", "fee", "total", "balance", "charge", "charged", "refund", "refunded",
  "pay", "paid", "owe",
]

// A word about money makes a difference to each of these.
const numbers: List<Text> = [
  "1#.##", "1#,##", "1 ###.##", "2 1##.## EUR", "1# EUR 3 times", "1#.##-2#.##", "1#.##/mo",
]

// The * is the word, and the _ is the number.
const out_of_reach: List<Text> = [
  "*: 5\nTime: _",
  "*\r\nIt is _",
  "*:\n\n_",
  "*:\r\n \r\n_",
  "*:\n5\n_",
  "*:\n5 aids, _",
  "*:\n(_)",
  "*:\u{2028}At: _",
  "No *, and it has moved to _",
  "No *,but it is _",
  "No *, SO it was _",
  "No * for it, sadly,  and: _",
]

test "past a line or a clause, a number is read as it would be without the word" (
  word_pick: u8,
  number_pick: u8,
  seed: u64,
  conventions: Conventions,
) {
  word = pick(money_words, word_pick)
  for shape in out_of_reach {
    text = shape.replace("_", filled(pick(numbers, number_pick), seed))
    expect listen(text.replace("*", word), conventions)
      == listen(text.replace("*", "xyz"), conventions).replace("xyz", word)
  }
}

const in_reach: List<Text> = [
  "*:\n_",
  "*\r\n \t_",
  "* for the repair: $5\n_",
  "*:\n\"_\"",
  "* for parts and labor is _",
  "* for it, with tax, is _",
  "* for it, sorry, is _",
  "* for it; and it is _",
  "Time: 9am\nThe * is _",
  "No *, but the * is _",
  "*:\nThe new * is _",
]

test "anywhere else in its sentence, the word still makes a price" (
  word_pick: u8,
  seed: u64,
  conventions: Conventions,
) {
  (sign, amount) = (conventions.currency.sign, filled("1#.##", seed))
  for shape in in_reach {
    text = shape.replace("*", pick(money_words, word_pick)).replace("$", sign)
    expect listen(text.replace("_", amount), conventions)
      == listen(text.replace("_", sign + amount), conventions)
  }
}
