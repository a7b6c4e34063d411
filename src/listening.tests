// Helpers that give what a listener hears, as items or as one line with a comma for each run of
// pauses.

import ./conventions { Conventions }
import ./item { Item }
import ./message
import ./script { Line, Version }

pub fn transcript(lines: [Line], version: Version) -> Text {
  var heard = "", is_paused = false
  for beat in script.beats(lines, version) {
    if beat is :word(word) {
      if not heard.is_empty() {
        heard.add(if is_paused { ", " } else { " " })
      }

      heard.add(word)
    }

    is_paused = beat is :pause(_)
  }

  heard
}

pub const america = Conventions { date_order: :month_first, currency: :dollars }
pub const britain = Conventions { date_order: :day_first, currency: :pounds }

fn lines_of(text: Str, conventions: Conventions) -> List<Line> {
  item.script_of(message.read_items(text, conventions))
}

pub fn heard_in(conventions: Conventions, text: Str) -> Text {
  transcript(lines_of(text, conventions), :first)
}

pub fn heard(text: Str) -> Text { heard_in(america, text) }
pub fn repeated(text: Str) -> Text { transcript(lines_of(text, america), :repeat) }

// The items that aren't pauses.
pub fn spoken(text: Str, conventions: Conventions) -> List<Item> {
  message.read_items(text, conventions).filter(item => item is not :pause(_))
}

pub fn serials_in(text: Str, conventions: Conventions = america) -> List<Text> {
  message.read_items(text, conventions)
    .filter_map(item => if item is :serial(serial) { serial } else { none })
}
