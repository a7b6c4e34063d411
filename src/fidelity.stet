// Says what it means to read a message without losing any of it, for the claims of the readers.

part proofs/fidelity

import unicode { lowered }
import ./conventions { Conventions, DateOrder }
import ./fields { Kind }
import ./item { Item }
import ./notation
import ./scanner { Scanner }

// Says that `text` can be cut into pieces that stand for the items, in order, with nothing left
// over of either.
pub spec fn is_faithful(text: [u8], items: [Item], order: DateOrder) -> Bool {
  opaque

  decreases text.size

  if text.is_empty() { return items.is_empty() }
  any cut in 0..text.size {
    any count in 0..=items.size {
      is_faithful(text[..cut], items[..count], order)
        and stands_for(text[cut..], items[count..], order)
    }
  }
}

// The same, of text that has no date in it.
pub spec fn is_faithful_prose(text: [u8], items: [Item]) -> Bool {
  opaque

  is_faithful(text, items, :month_first) and is_faithful(text, items, :day_first)
}

pub spec fn stands_for(piece: [u8], items: [Item], order: DateOrder) -> Bool {
  opaque

  not piece.is_empty() and match items {
    [] => is_silent(piece)
    [item] => is_written_as(item, piece, order)
    [:word("serial"), :word(noun)] => is_short_label(piece, noun)
    else => false
  }
}

// A hyphen is silent in "follow-up", and a dot in "Dr. Lee".
pub spec fn is_silent(piece: [u8]) -> Bool {
  every byte in piece { byte is ' ' | '"' | '\'' | '-' | '.' }
}

pub spec fn is_written_as(item: Item, piece: [u8], order: DateOrder) -> Bool {
  match item {
    :word(word) => word == lowered(piece) or is_short_for(piece, word)
    :pause(:column) => piece == " "  // Tidying makes a tab a space.
    :pause(_) => any mark in punctuation { piece == mark }
    :serial(serial) => serial == piece
    :number(number) => notation.is_number(piece, number)
    :price(price) => notation.is_price(piece, price)
    :date(date) => notation.is_date(piece, date, order)
    :phone(phone) => notation.is_phone(piece, phone)
    :time(time) => notation.is_time(piece, time)
    :digits_of(_, _) | :spelled(_) => false
  }
}

const punctuation: [Str; 15] = [
  ".", "!", "?", "…", "(", ")", "[", "]", ":", ",", ";", "-", "—", "•", "\n",
]

pub spec fn is_short_for(piece: [u8], word: Str) -> Bool {
  match word {
    "and" => piece == "&"
    "at" => piece == "@"
    "cents" => piece == "¢"
    "dollars" => piece == "$"
    "dot" => piece == "."
    "euros" => piece == "€"
    "minus" | "to" => piece == "-"
    "number" => piece == "#" or is_noun(piece, word)
    "numbers" => is_noun(piece, word)
    "percent" => piece == "%"
    "plus" => piece == "+"
    "pounds" => piece == "£"
    "serial" => lowered(piece) == "ser"
    "slash" => piece == "/"
    "underscore" => piece == "_"
    else => false
  }
}

// Says that `piece` is `stem`, if `noun` is "number", or its plural, if that's "numbers".
pub spec fn is_inflected(piece: [u8], stem: [u8], noun: Str) -> Bool {
  opaque

  match noun {
    "number" => lowered(piece) == stem
    "numbers" => lowered(piece) == stem + "s"
      or ((piece.ends_with("(s)") or piece.ends_with("(S)"))
        and lowered(piece[..piece.size - 3]) == stem)
    else => false
  }
}

pub spec fn is_noun(piece: [u8], noun: Str) -> Bool {
  any stem in ["number", "no", "nr", "num"] { is_inflected(piece, stem, noun) }
}

// Says that `piece` is "SN", "S/N" or "S/No", a plural of one, or "S.N", in any case.
pub spec fn is_short_label(piece: [u8], noun: Str) -> Bool {
  is_inflected(piece, "sn", noun)
    or (noun == "number" and is_dotted_label(piece))
    or any slash in 0..piece.size {
      piece[slash] == '/'
        and lowered(piece[..slash]) == "s"
        and (is_inflected(piece[slash + 1..], "n", noun)
          or is_inflected(piece[slash + 1..], "no", noun))
    }
}

pub spec fn is_dotted_label(piece: [u8]) -> Bool {
  any dot in 0..piece.size {
    piece[dot] == '.' and lowered(piece[..dot]) == "s" and lowered(piece[dot + 1..]) == "n"
  }
}

// Says that the items are a value of this kind, and the one that's written. A text or a name is
// read as a message, so `is_faithful` says that of it.
pub spec fn is_value_of_kind(
  text: Str,
  kind: Kind,
  items: [Item],
  conventions: Conventions,
) -> Bool {
  match (kind, items) {
    (:code, _) => items.all(item => item is :serial(_))
      and items.flat_map(item => characters_spelled(item))
        == text.char_list().filter(c => not c.is_space())
    (:phone, [:phone(phone)]) => notation.is_phone(text, phone)
    (:date, [:date(date)]) =>
      notation.is_year_first(text, date) and date.order == conventions.date_order
    (:count, [:number(:cardinal(count))]) =>
      text == signed_decimal(count.whole) and count.places.is_empty()
    (:price, [:price(price)]) => notation.is_plain_price(text, price, conventions.currency)
    (:price, [:word("minus"), :price(price)]) => text.starts_with("-")
      and notation.is_plain_price(text.bytes[1..], price, conventions.currency)
    (:text | :name, _) => true
    else => false
  }
}

pub spec fn characters_spelled(item: Item) -> [Char] {
  if item is :serial(serial) { serial.char_list() } else { [] }
}
