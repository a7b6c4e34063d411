// What holds for all of a message, whichever sentence is being read.

import unicode
import ./conventions { Conventions, Currency, DateOrder }

pub data Setting {
  date_order: DateOrder,
  // That of a price that has none of its own. It's the caller's, unless the message names another.
  default_currency: Currency?,
  // In a message that's written in capitals, they don't mark a word as a serial number.
  is_shouted: Bool,
}

pub fn Setting.new(message: Str, conventions: Conventions) -> Setting {
  Conventions { date_order, currency } = conventions
  Setting {
    date_order,
    default_currency: if names_other_currency(message, currency) { none } else { currency },
    is_shouted: message.contains("SERIAL") or not message.char_list().any(unicode.is_lower),
  }
}

fn names_other_currency(message: Str, usual: Currency) -> Bool {
  others = Currency.all.filter(currency => currency != usual)
  var word = ""
  for c in "{message} ".chars {
    if unicode.is_letter(c) {
      word.push_char(c.lower_ascii())
    } else if not word.is_empty() {
      if others.any(other => word == other.code or word == other.unit or word == other.name) {
        return true
      }

      word.clear()
    }
  }

  others.any(other => message.contains(other.sign))
}
