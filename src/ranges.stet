// Decides whether a dash between two values means "to", as in "3-5 days" or "9am-5pm".

import ./item { Item }
import ./numbers { Number, Quantity }
import ./scanner { Scanner }
import ./units

// Returns the range's items, or none if the dash may be part of a serial number. `written` is both
// values with their dash, and `after` is what follows them.
pub fn range(from: Item, to: Item, written: Str, after: Scanner) -> List<Item>? {
  // Only a date that has its month's name has a space in it.
  names_month = written.contains(" ")
  ends: (Item, Item) = match (from, to) {
    (:price(_), :price(_) | :number(_)) | (:number(_), :price(_)) => (from, to)
    (:time(_) | :number(_), :time(_)) | (:date(_), :date(_)) => (from, to)
    (:date(_), :number(day)) if names_month => (from, try as_day(day))
    (:number(day), :date(_)) if names_month => (try as_day(day), to)
    (:number(:cardinal(low)), :number(:cardinal(high)))
      if low.whole < high.whole <= 100 and units.is_at_unit_of_range(after) => (from, to)
    else => return none
  }

  [ends.0, :word("to"), ends.1]
}

fn as_day(number: Number) -> Item? {
  match number {
    :ordinal(day) | :cardinal(Quantity { whole: day, places: "" }) if 1 <= day <= 31 =>
      :number(:ordinal(day))
    else => none
  }
}
