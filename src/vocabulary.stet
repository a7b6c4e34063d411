// Lists the words that the library may add to a message's own.

import ./conventions { Currency }
import ./dates { Month }
import ./numerals { Numeral }
import ./spelling

const characters = "abcdefghijklmnopqrstuvwxyz-/.,:;?!_#*+"
const others = "and as at in is minus number numbers o'clock of oh percent point serial that the to"

pub fn words() -> List<Text> {
  var all = Set<Text>()
  for numeral in Numeral.all { all.add(numeral.name) }
  for numeral in Numeral.all { all.add(numeral.ordinal) }
  for month in Month.all { all.add(month.name) }
  for currency in Currency.all {
    for word in [currency.unit, currency.name, currency.cent, currency.cents] { all.add(word) }
  }

  for c in characters.chars { all.add(spelling.character_word(c)) }
  for word in spelling.alphabet { all.add(word) }
  for word in others.words() { all.add(word) }
  all.keys()
}
