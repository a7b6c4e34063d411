// Decides whether two numbers side by side need a pause. With none, "100 $15" is heard as $115.

import ./item { Item }
import ./numerals { Numeral }
import ./prices { Price }

// What lies between them.
pub type Gap =
  // They're neighbors in running text.
  | space
  // They're in two columns of a row.
  | tab
  // They're on two sides of a slot's edge, and so are known to be two, whatever is written there.
  | slot_edge

// How an item sounds to the number beside it.
pub type Shape =
  // A quantity, an ordinal, or a price that's said as a decimal.
  | digits
  | price
  | date
  | time
  // A word below "hundred", such as "five" or "fiftieth".
  | small_word
  // "Hundred", "thousand" or "million", or the repeat's digits for a number in words. These only go
  // on with a number, so "2 million" is one.
  | tail
  // That includes a serial or a phone number, which has pauses of its own.
  | other

pub fn shape_of(item: Item) -> Shape {
  match item {
    :number(_) | :price(Price { currency: none, .. }) => :digits
    :price(_) => :price
    :date(_) => :date
    :time(_) => :time
    :word(word) => shape_of_word(word)
    :digits_of(_, _) => :tail
    :spelled(_) | :pause(_) | :serial(_) | :phone(_) => :other
  }
}

pub fn shape_of_word(word: Str) -> Shape {
  numeral = Numeral.from_word(word) else return :other
  if numeral.value < 100 { :small_word } else { :tail }
}

pub fn needs_pause(first: Shape, gap: Gap, second: Shape) -> Bool {
  // "Twenty five" and "a hundred six" are each one number.
  is_one = gap is :space and first is :small_word | :tail and second is :small_word
  ends_number(first, gap) and begins_number(second, gap) and not is_one
}

// In running text, "$15 50" has no pause, but "{fee} {n}" mustn't be "fifteen dollars fifty".
pub table ends_number(shape: Shape, gap: Gap) -> Bool {
  :other         | _      => false
  :price         | :space => false
  :date or :time | :tab   => false
  _              | _      => true
}

pub table begins_number(shape: Shape, gap: Gap) -> Bool {
  :other or :tail | _      => false
  :date           | :space => false
  _               | _      => true
}
