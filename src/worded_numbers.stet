// Finds the numbers that a message writes in words, since "fifty" is as easy to mishear as 50.

import ./item { Item }
import ./numerals { Count, Numeral }

pub spec fn without_digits(items: [Item]) -> [Item] {
  items.filter(item => item is not :digits_of(_, _))
}

// Puts each such number's digits after it. The words themselves are left as they were written.
pub fn with_digits(items: [Item]) -> List<Item> {
  claim without_digits(result) == without_digits(items)

  var marked = List<Item>(), at = 0
  while at < items.size {
    invariant without_digits(marked) == without_digits(items[..at])

    number = longest_number(items[at..])
    size = number?.size else 1
    marked.extend(items[at..at + size])
    if number is some(found) { marked.push(:digits_of(found.said, found.count)) }
    at += size
  }

  marked
}

// `size` is how many items it's written in.
data Worded { said: List<Numeral>, count: Count, size: Size }

fn longest_number(items: [Item]) -> Worded? {
  var said = List<Numeral>(), longest: Worded? = none
  for at, item in items {
    :word(word) = item else break
    if word == "and"
        and at > 0
        and at == longest?.size
        and said.last() is some(:hundred | :thousand | :million) {
      continue
    }

    // In "a thirty-second wait" it's a unit. If it isn't, "three zero" is still true of "thirty".
    if word == "second" { break }
    if at == 0 and word == "a" {
      said.push(:one)  // "A hundred and fifteen".
      continue
    }

    numeral = Numeral.from_word(word) else break
    said.push(numeral)
    count = count_of(said) else break
    longest = Worded { said, count, size: at + 1 }
    if word == numeral.ordinal { break }
  }

  longest
}

// Returns none if the words aren't one number, as "nineteen fifty" isn't.
fn count_of(said: [Numeral]) -> Count? {
  var total: Count = 0, group: Count = 0
  for numeral in said {
    match numeral {
      :hundred => group = try Count.of(group * 100)
      :thousand | :million => (total, group) = (try Count.of(total + group * numeral.value), 0)
      else => group = try Count.of(group + numeral.value)
    }
  }

  count = try Count.of(total + group)
  is_in_hundreds =
    1000 < count < 10_000 and said == numerals.numerals(count / 100) + [Numeral.hundred]
  if said == numerals.numerals(count) or is_in_hundreds { count } else { none }
}
